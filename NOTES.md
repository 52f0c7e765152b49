# Notes

## Open questions
None.

## Rules that always hold
Who may do what:
- Apart from an admin named in the server's settings, nobody gets a new account without an invitation. A request to join is refused, and sends no mail.
- A visitor sees nothing but the forms to sign in and to set or reset a password.
- A junior sees the open tests, answers their cases, and sees their own attempts. They learn nothing of anyone else's attempts, and nothing of a draft.
- A senior writes tests and clients, and sees every test, its answer key and everyone's attempts. Seniors don't answer cases.
- Only the senior who wrote a test, or an admin, changes it or its clients.
- An admin is a senior who also gives out roles.

Marking:
- Full credit goes to a reversal that works, changes the fewest facts that could work, and moves each only to the nearest whole number that works. Nothing else gets it.
- Every case can be solved, either by full credit or by ruling it out, and never both.
- No saved try and no worked answer puts a fact outside its limits.
- A try that reverses the result is never told "Not far enough" or "Wrong way".
- Marks needn't be saved, but no release may change the grade of a saved try. Attempts from before there were limits keep their marks and their counts.

Clients:
- No edit or copy makes a client's value or limit appear in a unit other than the one it was entered in, and none converts it.
- Saving an edit of a client never changes a fact that the senior didn't touch in that form.
- A value is within its own limits, and whatever clears a value clears its limits.
- Copying a client changes nothing about the original, and brings no attempts with it.
- Each choice of "Copy to…" adds one client at most, however often its form is saved.
- A saved copy is a client of its own. Changing or removing either leaves the other alone.

Attempts:
- Nobody answers in someone else's name, and only an open test takes answers.
- A decision or a try is never changed or removed once it's sent.
- A junior's unsent try comes back whole or not at all, and only to them.
- A decision and each try have one value or tick for each condition, and no try follows one that solved the case.
- Once anyone has answered a case, its test can't be edited or deleted, and nor can that client.
- Nobody is marked against a test or a client that changed after they read it.
- A junior isn't told the result before deciding, nor the worked answer and the senior's note before finishing the case.
- Until their first try, a junior isn't told which facts are stuck, or whether a reversal fits.

## Other rules that a user would notice
- A test has one to six conditions. Each says that a fact is at least, more than, at most or less than a threshold.
- Each condition has a fact of its own, so a test that names a fact twice is refused.
- Facts and thresholds are whole numbers from 0 to 999,999,999,999. A unit doesn't limit them, so "more than 100%" is accepted, and a try may have 400 days in a year unless the client's limits forbid it.
- Each of a client's facts may have a lowest and a highest number. Both ends are allowed, and a blank is no limit. "Can't change" takes the place of both, which aren't saved with it, and holds the fact at whatever value it's saved with.
- A client whose value is outside its own limits is refused, at the field of the limit that it breaks.
- Limits show beside their fact, for juniors from the start. They're frozen and copied with the client, and an edit of the test that keeps a value keeps its limits.
- A fact is stuck if it's on the result's side (met by a client who qualifies, or not met by one who doesn't) and no number within its limits crosses its threshold.
- A condition that every client would meet, or none could, such as "at least 0", is refused.
- Unsaved changes to a test stay on the senior's device, for their account, until they save or cancel. That lasts through a sign-out.
- A test starts as a draft, and needs a client before it opens. Closing it stops new answers, and juniors keep the cases that they began.
- A frozen test takes new clients, and those whom nobody has answered can still be changed or removed.
- If a condition is added, each client is hidden from juniors until the senior gives them that fact.
- Saving a condition with a different unit clears every client's value for it, under that test alone, which hides them in the same way. The test's form warns of that first, naming the fact. Changing the unit back before saving clears nothing, and changing it back afterwards restores nothing.
- Saving a test without one of its conditions erases every client's value and limits for it. The test's form warns of that first, naming each saved condition that the senior has removed, even if she has added another of the same name.
- In a saved client's form, a fact that the senior hasn't touched shows its saved value and limits, even if it was added or filled in elsewhere while the form was open.
- When a client's form hears that a unit has changed, it drops the value and limits that it had for that fact, and keeps the rest. A new client who's sent before it has heard is saved without that fact.
- To decide, a junior marks each condition met or not met, and says whether the client qualifies. They decide once.
- They then have three tries, each of which alters the facts or rules the case out. The case is solved by full credit or "Rightly ruled out", and is finished once it's solved or after the third try. Full credit is for reversals alone, and the totals count what's solved.
- A try that changes nothing, ticks nothing or repeats an earlier one is refused and isn't counted. So is one that puts a fact outside its limits, and its refusal names the first such fact and its limit.
- Any case can be ruled out, by choosing "Nothing would change it" and ticking the facts that are stuck. That's marked "It can be reversed" if some reversal fits the limits, "Rightly ruled out" if none does and the ticks are exactly the stuck facts, and otherwise "Wrong reason", which doesn't say which ticks are wrong.
- Switching between altering the facts and ruling out drops what was entered but not sent. The numbers start from the last try that had any, and the form opens on the same kind as the last try.
- An unsent try, with its kind and its numbers or ticks, stays on the junior's device, for their account, until they send it, switch or discard it. That lasts through a reload, Back and a sign-out.
- If that try has been spent elsewhere, or the test has closed, what was entered is listed and isn't put back. If the device couldn't store it, a reload brings back none of it, and says so.
- A worked answer lists only the reversals that fit the limits. Where none does, it says so, and gives each stuck fact with its limit and the number that it would need. So do the answer key and, as the senior types, the client's form.
- The decision is marked apart from the reversal, so a wrong one doesn't cost full credit. A junior is told the true result before they try to reverse it.
- Where changing any one fact would do, each earns full credit at its own nearest number.
- A changed fact is marked "Should have stayed" if it was already on the side that the reversal needs, or if it stayed on the same side of its threshold in a try that reversed the result. Tries that an earlier release saved are marked in the same way.
- A stuck fact's move that would be "Not far enough" or "Wrong way" is "Out of reach" instead. The hint "Another fact has to change too" is given whether or not that fact could.
- A threshold counts as misunderstood in an attempt if the junior misread it, if their first try's move of its fact is marked "Wrong way", "Not far enough", "Out of reach" or "Too far", or if their first try ruled the case out with its fact wrongly ticked or wrongly left unticked. Ruling out isn't charted. Later tries follow hints, so they don't count.
- Changing too few facts or too many, or a decision that doesn't follow from the junior's own reading, counts against "all or any". So does a move that's marked "Should have stayed", which never counts against its threshold and isn't in the chart of first tries. Where no reversal fits, the number of facts changed doesn't count.
- Ruling out with the right ticks where a reversal fits counts against "all or any", as deciding against their own reading.
- "Possible or not" counts the first tries that altered facts where no reversal fits, and separately those that ruled out where one does.
- Deleting a test deletes its clients. It's refused if the test or any client has changed since they were shown.
- Any senior can copy a test, with its clients and without its attempts, into a draft of their own. That's how a frozen test is corrected.
- Any senior can copy any client, even one who's frozen or is another senior's. "Copy to…" offers the other tests that she may add a client to, by title and newest first, whether they're drafts, open, closed or frozen. If there are none, it says so.
- Choosing a test opens its form for a new client, with the original's name and story and a blank note. Nothing is saved until she saves, and Save and Cancel both lead to the test that she chose.
- Once a copy is saved, its form says so in place of its fields, whether it's reached by a reload, Back or another tab. If that client is then removed, the form can be saved again.
- A copied value goes, with its limits or its "Can't change", to the fact that has the same name and unit. Names match as they do when a fact is named twice, so capitals and spaces at either end don't matter. Any other fact is blank, with no limits.
- "Not carried over" names each fact of the original whose value didn't come across, and isn't shown if there are none. A fact that the original has no value for isn't named.
- If the chosen test removes a fact or gives it a new unit while a copy's form is open, the form drops that value and names it there at once, even if the unit is then changed back. A fact that the test gains meanwhile starts blank.
- A copy's form holds the original as they were when it was opened or last reloaded, even if they're then changed or removed. If they had already gone, it says so and starts blank.
- A junior's first screen spells out the thresholds that they misunderstood, but only from cases that they've finished.
- The sample tests can be loaded only while there are no tests, and are open at once. A new release doesn't change samples that are already loaded.
