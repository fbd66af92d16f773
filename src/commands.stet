// Carries out the commands of a client who has signed in. A write gets its reply only once it's on
// disk.
import server/rules
import ./offer_book { OfferBook }
import ./projects { Project, Projects }
import ./replies
import ./requests { StaffCommand, StudentCommand }
import ./roster { Pass }
import ./state { database }
import ./stock { Stock }

pub fn run_for_staff(command: StaffCommand) -> Text {
  claim before Stock.publish(_, remnant) { command == :publish(remnant) }
  claim before Stock.sell(_, id) { command == :sell(id) }

  match command {
    :publish(remnant) => {
      id = database.change(rules.no_caller(), (state, _) => state.stock.publish(remnant))
      "OK {id}\n"
    }
    :sell(id) => {
      database.change(rules.no_caller(), (state, _) => state.stock.sell(id))
      replies.ok
    }
    :list_stock => {
      state = database.state()
      lines = state.stock.for_sale.all().map(row => replies.remnant_line(row.key(), row.value()))
      lines.join("") + replies.ok
    }
    :enroll(name) => {
      token = roster.new_token()
      database.change(rules.no_caller(), (state, _) => state.roster.enroll(name, token))
      "OK {token}\n"
    }
    :reissue(name) => {
      token = roster.new_token()
      database.change(rules.no_caller(), (state, _) => state.roster.reissue(name, token))
      "OK {token}\n"
    }
  }
}

pub fn run_for_student(pass: Pass, command: StudentCommand) -> Text {
  claim before Projects.subscribe(_, student, name, project) {
    student.name == pass.name and command == :subscribe(name, project.pieces)
  }

  claim before Projects.unsubscribe(_, student, name) {
    student.name == pass.name and command == :unsubscribe(name)
  }

  claim before OfferBook.acknowledge_sale(_, student, id, _) {
    student.name == pass.name and command == :acknowledge_sale(id)
  }

  match command {
    :subscribe(name, pieces) => {
      database.change(rules.no_caller(), (state, tx) => {
        project = Project { id: tx.new_id(), pieces }
        state.projects.subscribe(state.roster.admit(pass), name, project)
      })

      replies.ok
    }
    :unsubscribe(name) => {
      database.change(rules.no_caller(), (state, _) => {
        state.projects.unsubscribe(state.roster.admit(pass), name)
      })

      replies.ok
    }
    :acknowledge_sale(id) => {
      database.change(rules.no_caller(), (state, _) => {
        state.offers.acknowledge_sale(state.roster.admit(pass), id, state.stock)
      })

      replies.ok
    }
    :list_projects => {
      state = database.state()
      owned = state.projects.owned_by(state.roster.admit(pass))
      owned.map(((name, project)) => replies.project_line(name, project.pieces)).join("")
        + replies.ok
    }
  }
}
