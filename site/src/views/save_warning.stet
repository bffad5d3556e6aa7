// It shows for as long as any work isn't saved, on this puzzle or another.
import ../play/saving

pub view SaveWarning() {
  if saving.has_unsaved_work {
    <p role="alert">"Your changes couldn't be saved on this device."</p>
  }
}
