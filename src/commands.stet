// Carries out the commands of a client who has signed in. A write gets its reply only once it's on
// disk.
import server/rules
import ./replies
import ./requests { StaffCommand }
import ./roster
import ./state { database }

pub fn run_for_staff(command: StaffCommand) -> Text {
  match command {
    :publish(remnant) => {
      id = database.change(rules.no_caller(), (state, _) => state.stock.publish(remnant))
      "OK {id}\n"
    }
    :sell(id) => {
      database.change(rules.no_caller(), (state, _) => state.stock.sell(id))
      replies.ok
    }
    :list_stock => {
      state = database.state()
      lines = state.stock.for_sale.all().map(row => replies.remnant_line(row.key(), row.value()))
      lines.join("") + replies.ok
    }
    :enroll(name) => {
      token = roster.new_token()
      database.change(rules.no_caller(), (state, _) => state.roster.enroll(name, token))
      "OK {token}\n"
    }
    :reissue(name) => {
      token = roster.new_token()
      database.change(rules.no_caller(), (state, _) => state.roster.reissue(name, token))
      "OK {token}\n"
    }
  }
}
