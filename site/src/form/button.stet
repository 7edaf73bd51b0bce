// A button that ignores the second half of a double click. The first half has already changed the
// form, so the second would land on a question or a product that nobody has looked at.
pub view Button(on.press, children: view(), ...button) {
  <button on.click={if event.click_count < 2 { on.press() }} ...>
    children()
  </button>
}
