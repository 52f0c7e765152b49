# Notes

## Open questions
None.

## Rules that always hold
Who may do what:
- Apart from an admin named in the server's settings, nobody gets an account without an invitation. A request to join is refused, and sends no mail.
- A visitor sees nothing but the forms to sign in and to set or reset a password.
- A junior sees the open tests and their own attempts, and learns nothing of anyone else's attempts or of a draft. Only a junior answers a case, in their own name and while its test is open.
- A senior sees every test, its answer key and everyone's attempts. Only the senior who wrote a test, or an admin, changes it or its clients.
- A senior invites and disables juniors. Only an admin gives out roles.

Marking:
- Full credit goes to a reversal that works, changes the fewest facts that could work, and moves each only to the nearest whole number that works. Nothing else gets it.
- Every case can be solved, either by full credit or by ruling it out, and never both.
- A try that reverses the result is never told "Not far enough" or "Wrong way".
- No release may change the grade of a saved try.

Clients:
- No client, saved try or worked answer has a value outside its limits.
- A value and its limits are kept, copied and cleared together. They're never converted, and never appear in a unit other than the one they were entered in.
- Saving an edit of a client never changes a fact that the senior didn't touch in that form.
- Each choice of "Copy to…" adds one client at most, however often its form is saved. The copy has no attempts, and making, changing or removing either client leaves the other alone.

Attempts:
- A decision or a try has one value or tick for each condition, and is never changed or removed once it's sent. No try follows one that solved the case.
- A junior's unsent try comes back whole or not at all, and only to them.
- Nobody is marked against a test or a client that changed after they read it. Once anyone has answered a case, neither its test nor that client can be edited or deleted.
- A junior isn't told the result before deciding, which facts are stuck or whether a reversal fits before their first try, or the worked answer and the senior's note before finishing the case.

## Other rules that a user would notice
Tests:
- A test has one to six conditions. Each says that a fact is at least, more than, at most or less than a threshold. One that every client would meet, or none could, such as "at least 0", is refused.
- Two names are the same fact if they differ only in capitals, or in spaces at either end. A test that names a fact twice is refused.
- Facts and thresholds are whole numbers from 0 to 999,999,999,999. A unit doesn't limit them, so "more than 100%" is accepted, and a try may have 400 days in a year unless the client's limits forbid it.
- A test starts as a draft, and needs a client with every fact before it opens. Closing it stops new answers, and juniors keep the cases that they began.
- A frozen test takes new clients, and those whom nobody has answered can still be changed or removed. To correct it, any senior can copy it, with its clients and without its attempts, into a draft of their own. The copy's title ends in " (copy)" if that fits in 100 characters.
- Deleting a test deletes its clients. It's refused if the test or any client has changed since they were shown.
- Unsaved changes to a test stay on the senior's device, for her account, until she saves or cancels. That lasts through a sign-out.
- The sample tests can be loaded only while there are no tests, and are open at once.

Changing a condition:
- Saving a test with a condition removed, or in a different unit, erases that fact from that test's clients for good. The form warns of each first, naming the fact, even if she has added another of the same name. Changing the unit back before saving erases nothing.
- A client who lacks a fact, because its condition was added or given a new unit, is hidden from juniors until the senior fills it in.
- A client's form that's open drops a fact whose condition is removed or given a new unit, and keeps the rest. A new client who's sent before the form has heard is saved without that fact.
- In a saved client's form, a fact that she hasn't touched shows as it's saved, even if it was added or filled in elsewhere meanwhile.

Limits:
- Each of a client's facts may have a lowest and a highest number. Both ends are allowed, and a blank is no limit. "Can't change" takes the place of both, which aren't saved with it, and holds the fact at the value that it's saved with.
- Limits show beside their fact, for juniors from the start. A client who breaks one is refused at that limit's field, and the refusal of a try names the first fact that breaks one, with its limit.
- A fact is stuck if it's on the result's side (met by a client who qualifies, or not met by one who doesn't) and no number within its limits crosses its threshold.
- A worked answer lists the reversals that fit the limits. Where none does, it says so, and gives each stuck fact with its limit and the number that it would need. So do the answer key and, as the senior types, the client's form.

"Copy to…":
- Any senior can copy any client, even one who's frozen or is another senior's. She's offered the other tests that she may add a client to, whatever their state, by title and newest first, or is told that there are none.
- Choosing one opens its form for a new client, with the original's name and story and a blank note. Each value goes to the same fact if that has the same unit, and any other fact is blank. Nothing is saved until she saves, and Save and Cancel both lead to the chosen test.
- "Not carried over" names each of the original's values that isn't in the form, and isn't shown if there are none. A value that the form drops, because the chosen test has changed, is named at once and stays out even if its unit is changed back. A fact that the test gains meanwhile starts blank.
- The open form holds the original as they were read, even if they're then changed or removed. If they had already gone, it says so and starts blank.
- Once the copy is saved, its form says so in place of its fields, however it's reached. If that client is then removed, the form can be saved again.

Answering:
- A junior decides once, by marking each condition met or not met and saying whether the client qualifies. They're then told the true result. The decision is marked apart from the tries, so a wrong one doesn't cost full credit.
- They then have three tries, each of which alters the facts or rules the case out. The case is solved by full credit or "Rightly ruled out", and is finished once it's solved or after the third try. The totals count both as solved.
- A try that changes nothing, ticks nothing, repeats an earlier one or breaks a limit is refused, and isn't counted.
- Where changing any one fact would do, each earns full credit at its own nearest number.
- A changed fact is marked "Should have stayed" if it was already on the side that the reversal needs, or if it stayed on the same side of its threshold in a try that reversed the result.
- A stuck fact's move that would be "Not far enough" or "Wrong way" is "Out of reach" instead. The hint "Another fact has to change too" is given whether or not that fact could.
- Any case can be ruled out, by choosing "Nothing would change it" and ticking the facts that are stuck. That's marked "It can be reversed" if some reversal fits the limits, "Rightly ruled out" if none does and the ticks are exactly the stuck facts, and otherwise "Wrong reason", which doesn't say which ticks are wrong.
- The form opens on the same kind as the last try, and its numbers start from the last try that had any. Switching between the two kinds drops what was entered but not sent.
- An unsent try stays on the junior's device, through a reload, Back or a sign-out, until they send it, switch or discard it. If that try has been spent elsewhere, or while the test is closed, what was entered is listed and isn't put back. If the device couldn't store it, a reload brings back none of it, and says so.

Misunderstandings:
- Only the decision and the first try count, since later tries follow hints.
- A threshold is misunderstood if the junior misread it, if their move of its fact is marked "Wrong way", "Not far enough", "Out of reach" or "Too far", or if they ruled the case out with its fact wrongly ticked or wrongly left unticked. The chart of first tries leaves out rulings, and moves that "Should have stayed".
- "All or any" is misunderstood if a decision doesn't follow from the junior's own reading, if a move "Should have stayed", or if they change too few facts or too many where some reversal fits. Ruling out with the right ticks where one fits counts as deciding against their own reading.
- "Possible or not" counts the tries that altered facts where no reversal fits, and separately those that ruled out where one does.
- A junior's first screen spells out the thresholds that they misunderstood, but only from cases that they've finished.
