// Many mail programs leave a deleted message in the mailbox, with a mark, until they compact it.
import extra/mbox
import extra/mime

// Returns none if the message is marked as deleted. Otherwise it returns the message without the
// fields that a mail program keeps for itself, such as Status and Content-Length.
pub fn unless_deleted(take message: mbox.Message) -> mbox.Message? {
  // `take_flags` knows neither Gmail's mark nor Thunderbird's for IMAP. It removes Thunderbird's,
  // so it has to come last.
  header = mime.Headers.parse(message.bytes)
  is_deleted = header.get_all("x-gmail-labels").any(labels => has_trash_label(labels))
    or header.get_all("x-mozilla-status2").any(status => has_deleted_bit(status))
    or message.take_flags().standard.has(:deleted)
  if is_deleted { none } else { message }
}

fn has_trash_label(labels: [u8]) -> Bool {
  mime.decode_header_text(labels).split(',').any(label => label.trim() == "Trash")
}

const imap_deleted_bit = 0x0020_0000

// Only the last digits are parsed, since a longer number may not fit an Int.
fn has_deleted_bit(status: [u8]) -> Bool {
  status.all(byte => byte.to_digit(16) is not none)
    and status.last_items(8).parse_digits(16) is some(bits)
    and (bits & imap_deleted_bit) != 0
}
