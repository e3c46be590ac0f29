// Which dialog is open, if any.
import ./picker { Picker }

pub type Kind = picker

var current: Kind? = none

pub fn open(kind: Kind) { @current = kind }

pub view OpenDialog() {
  match @current {
    some(:picker) => <Picker on.close={@current = none}/>
    none => {}
  }
}
