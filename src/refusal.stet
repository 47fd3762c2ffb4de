// Why a file of definitions can't be used.
import ./chain { Chain, Contradiction }
import ./days { Day }
import ./definitions { Definition }
import ./kinds { Kind }

pub type Reason =
  | contradiction(Contradiction)
  | needs_density(Chain)
  | different_kinds(Chain)
  | circular(Chain)
  | undefined(Text)
  | wrong_kind(Text, Kind)
  | not_a_density
  | too_large

// When a fault arises. It may do so on other days too.
pub type Occasion = always | on(Day?)

pub data Refusal { definition: Definition, reason: Reason, occasion: Occasion = :always }

pub fn Refusal.text(self) -> Text {
  problem = match @reason {
    :contradiction(_) => "these definitions contradict each other"
    :needs_density(_) => "this turns weight into volume, which takes a product's density line"
    :different_kinds(_) => "this equates different kinds of unit"
    :circular(_) => "these definitions never reach a base unit"
    :undefined(name) => "nothing defines \"{name}\""
    :wrong_kind(name, kind) => "the {name} has to be defined as {kind.description}"
    :not_a_density => "a density is a weight over a volume, as in 0.916 kg/l"
    :too_large => "its numbers or powers grow too large to work with"
  }

  note = if @occasion is :on(day) { days.note(day) } else { "" }
  sharer = if @definition.shared_by is some(name) {
    ", where [{name}] shares this line"
  } else {
    ""
  }

  "{@definition.place()}: {problem}{note}{sharer}\n{@reason.evidence()}".trim_end()
}

fn Reason.evidence(self) -> Text {
  match self {
    :contradiction(proof_loop) => proof_loop.text()
    :needs_density(chain) | :different_kinds(chain) | :circular(chain) => chain.text()
    :undefined(_) | :wrong_kind(_, _) | :not_a_density | :too_large => ""
  }
}
