// Compares the report on generated mail with a plain model's.
import extra/mbox
import ./intake { intake_of }
import ./testing/letters { Step, mailbox, stope_register }
import ./testing/model

test "the report agrees with the model" (steps: List<Step>) {
  sent = letters.from_steps(steps)
  emails = mbox.parse(mailbox(sent))
  taken = intake_of(emails.map(email => email.bytes[..]), stopes: stope_register)
  expect model.unpadded(render(taken)) == model.report(sent)
}
