// The guards against a held key or a double click, which would otherwise act twice. Each control
// needs the ones for whatever it brings under the focus or the pointer.
//
// Control                    Held key           Double click
// A garden or a fence        is_new_key         None, since quick picks all count
// Strike out, Put it back    ignore_held_key    is_first_click
// Next street, Surprise me   ignore_held_key    second_press.stet
// Whatever closes a dialog   None               second_press.stet

// For a control that handles Enter and Space itself.
pub fn is_new_key(event: KeyEvent) -> Bool { not event.repeat }

// For a button or a link, which the browser would press again.
pub fn ignore_held_key(event: KeyEvent) {
  if event.repeat and (event.key == "Enter" or event.key == " ") { event.prevent_default() }
}

// The browser counts the clicks in one place, even if they land on different controls. That's
// enough for a button, but a second press on the street can act before there's any click.
pub fn is_first_click(event: PointerEvent) -> Bool { event.click_count <= 1 }
