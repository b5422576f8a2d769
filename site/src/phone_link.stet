// Draws nothing for someone who hasn't given a number.
pub view PhoneLink(phone: Str) {
  if not phone.is_blank() { <a class="phone" href={link(phone)}>{phone}</a> }
}

// People write "+44 (0)1234 567890", but that 0 mustn't be dialled.
fn link(phone: Str) -> Href {
  compact = phone.replace(" ", "")
  international = compact.strip_prefix("+") else return "tel:{compact}"
  "tel:+{international.replace("(0)", "")}"
}
