# Notes

## Open questions for the owner
1. **Do a tonnage sheet and a pickup log describe the same ore?** The spec adds every accepted row, so both are added. If the sheet only sums up the log, the totals are doubled. The report shows the two apart as well as together, so either figure can be read off.
2. **How does a return say whose it is, and for which week?** The spec doesn't say. Both come from the subject, and not from the sender's address, so that a copy which a colleague resends or forwards is still recognized. A contractor who writes its name in two ways, beyond case and spacing, counts as two contractors.
3. **Should an alias match in any case?** The spec folds case for a stope's name but not for its aliases, so an alias has to be written as the register has it.
4. **Should a corrected return replace the first?** The spec says that it adds nothing, so it doesn't. The report says when a resent return's rows differ. To count it, delete the first from the mailbox.
5. **Can a row with no date be too early?** The spec only speaks of dated pickups. An undated tonnage row is rejected too if the return's whole week was over before the stope was fired.

## Rules that must always hold
1. A pickup dated before its stope was fired is never added to any total.
2. A row goes to a stope only if it gives that stope's name, apart from case and surrounding spaces, or one of its aliases.
3. A return with the same contractor and week as one that was already counted adds nothing.
4. The stope totals add up to exactly the accepted rows.
5. No tonnage goes missing unnoticed: each row of a counted return is either accepted or listed, and each message that isn't counted is listed.
6. A return that can't be read adds nothing, and doesn't stop a good copy from being counted later.
