// The state of the interface, and what the group can do to it. It knows nothing about the screen.
import ./money { Cents }

pub data App { rent: Cents? = none, typed: Text = "", problem: Text = "" }

pub fn App.enter_rent(edit self) {
  @rent = money.parse(@typed) catch e {
    @problem = e.message()
    return
  }

  (@typed, @problem) = ("", "")
}
