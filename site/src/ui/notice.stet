// Says so when the world on show isn't the one that she saved. Other toasts show here too.
import widgets/toasts
import ../state

const message = "Your saved guide couldn't be read, and has been set aside. This is a fresh one."

pub view Notice() {
  task warn {
    // Stopping takes the toast away.
    run while state.is_standing_in

    _ = await toasts.show_with_button(message, "Dismiss", kind: :warning, duration: 0s)
    state.accept_stand_in()
  }

  // The toast comes with the page, when a screen reader would pass over anything but an alert.
  <toasts.ToastList role="alert"/>
}
