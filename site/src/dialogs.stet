// Which dialog is open, if any.
import ./help { Help }
import ./picker { Picker }
import ./transcript { Transcript }

pub type Kind = picker | help | transcript

var current: Kind? = none

pub fn open(kind: Kind) { @current = kind }

pub view OpenDialog() {
  match @current {
    some(:picker) => <Picker on.close={@current = none}/>
    some(:help) => <Help on.close={@current = none}/>
    some(:transcript) => <Transcript on.close={@current = none}/>
    none => {}
  }
}
