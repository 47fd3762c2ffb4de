// Why a file of definitions can't be used.
import ./chain { Chain, Contradiction }
import ./definitions { Definition }
import ./kinds { Kind }

pub type Reason =
  | contradiction(Contradiction)
  | needs_density(Chain)
  | different_kinds(Chain)
  | circular(Chain)
  | undefined(Text)
  | wrong_kind(Text, Kind)
  | not_a_density
  | too_large

pub data Refusal { definition: Definition, reason: Reason }

pub fn Refusal.text(self) -> Text {
  problem = match @reason {
    :contradiction(proof_loop) => "these definitions contradict each other\n{proof_loop.text()}"
    :needs_density(chain) =>
      "this turns weight into volume, which takes a product's density line\n{chain.text()}"
    :different_kinds(chain) => "this equates different kinds of unit\n{chain.text()}"
    :circular(chain) => "these definitions never reach a base unit\n{chain.text()}"
    :undefined(name) => "nothing defines \"{name}\""
    :wrong_kind(name, kind) => "the {name} has to be defined as {kind.description}"
    :not_a_density => "a density is a weight over a volume, as in 0.916 kg/l"
    :too_large => "its numbers or powers grow too large to work with"
  }

  "{@definition.place()}: {problem.trim_end()}"
}
