// A remnant, with a layout of one project on it.
import ./cutting_rules { is_good_layout }
import ./name { Name }
import ./packing
import ./sewing { Cut, Piece }
import ./stock { Remnant, RemnantId }

pub type Offer {
  pub readonly project_name: Name,
  pub readonly pieces: List<Piece>,
  pub readonly remnant_id: RemnantId,
  pub readonly remnant: Remnant,
  pub readonly cuts: List<Cut>,
}
  claim is_good_layout(@cuts, @pieces, @remnant.cloth)

pub fn Offer.find(
  project_name: Name,
  pieces: [Piece],
  remnant_id: RemnantId,
  remnant: Remnant,
) -> Offer? {
  // There's an offer whenever the packer finds a layout, and it's for this project and remnant.
  claim (result is none) == (packing.lay_out(pieces, remnant.cloth) is none)
  claim if result is some(found) {
    found.project_name == project_name
      and found.pieces == pieces
      and found.remnant_id == remnant_id
      and found.remnant == remnant
  }

  cuts = try packing.lay_out(pieces, remnant.cloth)
  Offer { project_name, pieces, remnant_id, remnant, cuts }
}
