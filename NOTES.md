# Notes

## Open questions
None.

## Rules that always hold
Who may do what:
- Apart from an admin named in the server's settings, nobody gets a new account without an invitation. A request to join is refused, and sends no mail.
- A visitor sees nothing but the forms to sign in and to set or reset a password.
- A junior sees the open tests, answers their cases, and sees their own attempts. They learn nothing of anyone else's attempts, and nothing of a draft.
- A senior writes tests and clients, and sees every test, its answer key and everyone's attempts. Seniors don't answer cases.
- Only the senior who wrote a test, or an admin, changes it or its clients.
- An admin is a senior who also gives out roles.

Marking:
- Full credit goes to a reversal that works, changes the fewest facts that could work, and moves each only to the nearest whole number that works. Nothing else gets it.
- Every case can be reversed for full credit.
- A try that reverses the result is never told "Not far enough" or "Wrong way".
- Marks needn't be saved, but no release may change the grade of a saved try.

Clients:
- No edit makes a client's value appear in a unit other than the one it was entered in.

Attempts:
- Nobody answers in someone else's name, and only an open test takes answers.
- A decision or a try is never changed or removed once it's sent.
- A decision and each try have one value for each condition, and no try follows full credit.
- Once anyone has answered a case, its test can't be edited or deleted, and nor can that client.
- Nobody is marked against a test or a client that changed after they read it.
- A junior isn't told the result before deciding, nor the worked answer and the senior's note before finishing the case.

## Other rules that a user would notice
- A test has one to six conditions. Each says that a fact is at least, more than, at most or less than a threshold.
- Each condition has a fact of its own, so a test that names a fact twice is refused.
- Facts and thresholds are whole numbers from 0 to 999,999,999,999. A unit doesn't limit them, so "more than 100%" is accepted, and a try may have 400 days in a year.
- A condition that every client would meet, or none could, such as "at least 0", is refused.
- Unsaved changes to a test stay on the senior's device, for their account, until they save or cancel. That lasts through a sign-out.
- A test starts as a draft, and needs a client before it opens. Closing it stops new answers, and juniors keep the cases that they began.
- A frozen test takes new clients, and those whom nobody has answered can still be changed or removed.
- If a condition is added, each client is hidden from juniors until the senior gives them that fact.
- Saving a condition with a different unit clears every client's value for it, under that test alone, which hides them in the same way. The test's form warns of that first, naming the fact. Changing the unit back before saving clears nothing, and changing it back afterwards restores nothing.
- When a client's form hears that a unit has changed, it empties that field and keeps the rest. A new client who's sent before it has heard is saved without that fact.
- To decide, a junior marks each condition met or not met, and says whether the client qualifies. They decide once.
- They then have three tries at the reversal. The case is finished at full credit or after the third. A try that changes nothing, or repeats an earlier one, is refused and isn't counted.
- The decision is marked apart from the reversal, so a wrong one doesn't cost full credit. A junior is told the true result before they try to reverse it.
- Where changing any one fact would do, each earns full credit at its own nearest number.
- A changed fact is marked "Should have stayed" if it was already on the side that the reversal needs, or if it stayed on the same side of its threshold in a try that reversed the result. Tries that an earlier release saved are marked in the same way.
- A threshold counts as misunderstood in an attempt if the junior misread it, or if their first try's move of its fact is marked "Wrong way", "Not far enough" or "Too far". Later tries follow hints, so they don't count.
- Changing too few facts or too many, or a decision that doesn't follow from the junior's own reading, counts against "all or any". So does a move that's marked "Should have stayed", which never counts against its threshold and isn't in the chart of first tries.
- Deleting a test deletes its clients. It's refused if the test or any client has changed since they were shown.
- Any senior can copy a test, with its clients and without its attempts, into a draft of their own. That's how a frozen test is corrected.
- A junior's first screen spells out the thresholds that they misunderstood, but only from cases that they've finished.
- The sample tests can be loaded only while there are no tests, and are open at once.
