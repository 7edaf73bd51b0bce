// Earlier releases saved the application in the :local area.

// Moves it to where it's kept now, unless there's one there already.
pub fn bring_forward(key: Str) {
  text = Storage.get(:local, key) else return
  if Storage.set_if_unchanged(:unsent, key, none, text) { _ = Storage.set(:local, key, none) }
}
