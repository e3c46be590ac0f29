// Which dialog is open, if any, and the header that each has.
import icons { Icon }
import ./help { Help }
import ./picker { Picker }
import ./transcript { Transcript }

pub type Kind = picker | help | transcript

var current: Kind? = none

pub fn open(kind: Kind) { @current = kind }

pub view OpenDialog() {
  match @current {
    some(:picker) => <Picker on.close={@current = none}/>
    some(:help) => <Help on.close={@current = none}/>
    some(:transcript) => <Transcript on.close={@current = none}/>
    none => {}
  }
}

// `children` goes between the title and Close.
pub view DialogHeader(title: Str, on.close, children: view()) {
  <header>
    <h2>{title}</h2>
    children()
    <button class="icon ghost" aria-label="Close" on.click={on.close()}>
      <Icon name={icons.x}/>
    </button>
  </header>
}
