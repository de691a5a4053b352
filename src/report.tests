// Compares the report on generated mail with a plain model's.
import extra/mbox
import ./letters { Letter, Step, mailbox, stope_register }
import ./model
import ./register

fn report_on(inbox: [u8]) -> Text {
  var taken = Intake(register.parse(stope_register))
  for email in mbox.parse(inbox) { taken.add(email) }
  render(taken)
}

test "the report agrees with the model" (steps: List<Step>) {
  sent = letters.from_steps(steps)
  expect model.unpadded(report_on(mailbox(sent))) == model.report(sent)
}

test "a damaged message is still accounted for" (letter: Letter, position: u16, new_byte: u8?) {
  var bytes = letter.mail()
  at = Int(position) % bytes.size
  if new_byte is some(byte) { bytes[at] = byte } else { bytes.truncate(at) }
  var taken = Intake(register.parse(stope_register))
  taken.add(mbox.Message { bytes })
  printed = render(taken)
  expect printed.starts_with("Messages: 1 counted") or printed.contains("Refused messages\n")
}
