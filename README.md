# What Would Change the Answer

A web app for training advisers to Americans abroad, written in Stet. A senior writes a practice eligibility test as a few numeric conditions, and adds fictional clients, with limits on how far each fact could really change. A junior decides whether each client qualifies, and then alters the facts just enough to reverse the result, or says that nothing would and which facts are stuck. The app marks each try, and shows the senior which thresholds are misunderstood, how, and by whom.

SPEC.md is the brief. NOTES.md has the open questions and the rules.

## Starting it

    ADMIN_EMAIL=you@example.com ADMIN_PASSWORD=a-long-password stet run --watch

Open http://127.0.0.1:8081, sign in as that admin, and press "Load the samples". Joining is by invitation only. To be a junior, invite another address on the People screen. Its link is printed in the terminal, in place of mail. Open that in a private window, choose a password and sign in. On the People screen, seniors invite and disable juniors, and admins give roles. Any admin can demote or disable another. The server also starts with no settings, but then nobody can write a test.

`stet prove` checks the proofs, and `stet test` runs the tests. Those and `stet run --watch` need Node 22.15 or later. `stet test --scripts` also needs Python 3.

## Rewriting a condition

Giving a condition a different unit clears every client's value and limits for it, and the form warns of that. A new name, comparison or threshold with the same unit keeps them, since the app can't tell a corrected spelling from a different fact. So if "Days abroad" becomes "Days in the US", a client's 340 days stay. To be asked for new values, add a condition and remove the old one. Removing one erases every client's value and limits for it, and the form warns of that too.

## Using a client under another test

"Copy to…" on a client's card opens another test's form for a new client, with the name, the story and each matching fact's value and limits filled in. Facts match if they have the same name, whatever its capitals, and the same unit. Values that have no match are named under "Not carried over". Once it's saved, the copy has no tie to the original. Each choice of "Copy to…" gets a random key, which is in the form's address and is saved with the client, so the same form can't add them twice.

## What's proved

The proofs take it that Stet's store works as documented, and that Stet hands each export the user who is signed in and their role. They're about the server, and say nothing of what the page shows or sends, of how long a call takes, or of a call that panics.

Of the marking, for every test, client and try (src/marking_proofs.stet):
- A try gets full credit exactly when it reverses the result, no reversal changes fewer facts, and it would stop working if any one fact were moved less. It's marked "not reversed" exactly when the result stays the same.
- "At least" and the other three comparisons mean what they say.
- Each move is named truly, as "Wrong way", "Not far enough", "Just far enough", "Too far" or "Should have stayed". The last means that the fact was already on the side that the reversal needs, or that the try reversed the result without taking it across.
- A try that reverses the result is never told "Not far enough" or "Wrong way", and would still reverse it without any one move that "Should have stayed".
- The counts of facts changed, and of the fewest that would do, are right.

Of limits and ruling out, for every test and every client who can be saved (src/limits_proofs.stet):
- Every case can be solved, either by full credit within its limits or by ruling it out, and never both.
- A junior's worked answer lists only reversals that fit the limits and earn full credit, and lists one whenever any fits. That it lists them all, and that the senior's answer key is the same, is only tested.
- A fact is found to be stuck exactly when it's on the result's side and no number within its limits crosses its threshold.
- Ruling a case out is marked "It can be reversed" if some reversal fits the limits, "Rightly ruled out" if none does and just the stuck facts are ticked, and otherwise "Wrong reason".
- Limits change no reversal's grade. They only turn a stuck fact's "Not far enough" or "Wrong way" into "Out of reach", so either of those hints means that the fact could cross within its limits.
- A client who has no limits can be reversed, and their tries are marked as they were before there were limits.

Of what a junior is sent (src/privacy.stet, and the claims in src/practice.stet):
- Nothing that they get from the practice list, a case, a decision, a try of either kind or their profile depends on anyone else's attempts, on a draft, or on the note of a case that they haven't finished. That includes refusals, counts and order. That they're refused the seniors' calls, such as the answer key and the report, is only tested. So are signing in and passwords.
- A case comes with the result exactly when they've decided it, and with the worked answer and the note exactly when they've finished it. Apart from those, it has only the test, the client's name, story, facts and limits, their own decision and tries with the marks, and which case is next.
- Their list says whether a decision was right only once it's made, and spells out a threshold only if a finished case misunderstood it.
- Their tries are marked against that client's facts and limits, in the conditions' order. Their list has just the cases that they may see, and says "Full credit" or "Rightly ruled out" exactly when one of their own tries earned it.
- A decision or a try is accepted exactly when NOTES.md allows it, and is saved as it was sent. A decision is refused if the case, with its limits, has changed since they read it.

Of the senior's report (the claims in src/results.stet):
- It counts each attempt under the test once, marked against its own client's facts. For each junior and each case, the totals of answers, right decisions and cases solved, on the first try and on any, are right.
- Each threshold's counts of answers that misread it and misunderstood it are right, and the most misunderstood come first.
- One junior's page has each of their attempts under the test, and nobody else's.

Of editing a test or a client (the claims in src/tests.stet and src/clients.stet):
- Saving a test keeps its clients' names, stories and notes, and their values and limits for each condition that has kept its unit. It changes no other test's clients. Copying or deleting a whole test has no such proof.
- The step that reads a client's form keeps a value only if it was sent in its condition's present unit, and keeps it with its own limits. That the form sends the right unit, and that every such value ends up saved, is only tested.
- Adding, editing or removing a client changes no other client, no test and no attempt, and a new client has no attempts. That includes a client made by "Copy to…", so editing or removing them or their original leaves the other alone.
- A copy isn't added to a test that already has a client with its key. A copy is saved with its key, editing them keeps it, and the server says that a copy is saved exactly when the test has a client with that key. That the page keeps one key for each choice, through reloads and Back, and that a copy with a new key is accepted, are only tested.
- What the server sends to fill in the form for "Copy to…" has the original's name and story, and a blank note. Each fact has the original's value and limits for a fact of the same name and unit, or is blank with no limits if there's no such value. For "Not carried over", it lists just the facts that have a value, each with its match or with none if there's no match. Which spellings count as one name is only tested.

Of every change to the saved data, including any that's added later (`State.rules` and `State.invariants` in src/state.stet):
- Once anyone has answered a case, its test can't be reworded or deleted, and that client can't be changed or removed.
- Only a junior answers, only in their own name, and only under an open test. A decision or a try is never changed or removed.
- Only a senior writes a test, and only its author or an admin changes it or its clients. A deleted test leaves no clients behind.
- Only a senior sets someone else's name.
- A condition that's added, or given a new unit, starts with no client's value or limits.
- Each condition has a value of its own. That two conditions can't have the same name is only tested.
- A decision, each try and their client have a value or a tick for each condition. No try puts a fact outside its limits, or follows one that solved the case.

## What's checked at run time

That a client's limits each belong to a value, and that the value is within them, is checked whenever a client is made, changed or read. The other rules on saved data are proved, and no change may skip its proof. Each is still checked on every change. Rows that another release saved are outside the proofs, so a new release checks them as it starts. It stops if conditions share a value, or if an attempt lacks a value or a tick, breaks a limit, or goes on after the case was solved. Limits on a single value, such as an amount's range or a title's length, are checked as each request is read.

The compiler checks three more things (src/main.stet). Of the calls that this version of Stet has for making an account, only a senior's invitation and the adding of the settings' admin use any. Apart from the rules, only two functions can look inside a saved attempt, and it's proved that one opens it only when given its owner's id, and the other only for a senior. Only a finished case and the answer key can call the code that lists reversals, and only through the function that holds them to the limits. Which facts are stuck is worked out on the page too, from what a junior can already see.

## What's only tested

- That a junior can call no other exports, that a visitor sees nothing, that a request to join is refused and sends no mail, and who may invite, disable or promote someone. src/access.tests finds each export by itself, and also compares the real server's replies with each secret and without it.
- The rest of the report: the chart of where first tries landed, the "all or any" and "Possible or not" counts, the names under each threshold and the "Misunderstood" column. Also that a junior's list leaves out no threshold that they misunderstood. These are compared with a plain version on generated classes (src/plain_model.tests), and so are the replies of the real server.
- That a test, and a client's facts and limits, are saved and copied as the senior typed them, which field a broken limit is refused at, the answer key, the refusal of a fact that's named twice, and which case comes next.
- Which tests "Copy to…" offers, and that the form shows and saves what the server sent for a copy, even if the original then changes. Also that "Not carried over" names just the values that aren't in the form, even if the chosen test changes.
- That no request makes the server panic.
- The hints, and every word, figure and drawing on the page. That includes its giving no sign of which facts are stuck before the first try.
- That attempts from before there were limits keep their marks and counts. test/upgrade.py starts the built server on a store that the earlier release wrote.
- That a senior's unsaved typing comes back after a reload, and that deleting a test erases nothing that she hadn't been shown.
- That a junior's unsent try comes back whole or not at all, and only to them. Drawn runs of typing, ticking, sending, reloads and Back are compared with a plain model (src/unsent_tries.tests).
- That a fact which a senior hasn't touched in a client's form shows as it's saved, and that saving leaves it alone. src/untouched_facts.tests draws edits that are made elsewhere among her own.
- That a test's form warns of just the facts whose values saving it would erase (src/removed_conditions.tests).
- Screens that are out of date, people acting at once, lost replies, crashes and restarts.

## The code

- share/eligibility.stet defines a test's rule, share/limits.stet says which facts are stuck, and src/marking.stet marks a try. Start with those.
- src/state.stet has the saved data, src/rules.stet what every change has to pass, and src/access.stet who may see and do what.
- src/tests.stet, clients.stet and results.stet serve seniors, and practice.stet serves juniors. The screens are in site/src/.
- The src/due_*.stet files define the words that their claims use, such as which cases a junior may see.

The page uses Stet's look, data table, tabs, dialog, avatar and icons. The number line and the bar chart are drawn by hand, since this copy of Stet has no part for charts. Clients are cards and not a data table, since each has a story and a worked answer. "Copy to…" opens a dialog and not a menu, since its tests are fetched once it's open, each has a line of badges, and there may be none.

## Putting it online
Stet's pages are experimental, and `stet doc KNOWN.pages` lists their known bugs.

For a hosting service, run `stet release --verify --target x86_64-linux-gnu` and then `stet deploy docker`, which adds a Dockerfile and out/backup. Ship everything in out/, and give it these settings. `stet doc DEPLOY BACKUPS` has the rest.
- HOST=0.0.0.0 serves other machines, and PORT is 8080 by default. HOSTS lists the names that people call it by, separated by commas, such as notes.example.com or a router's nas.lan or nas.fritz.box. The server refuses any other, apart from an address or a local name such as localhost.
- STET_BEHIND_PROXY=https says that a proxy in front of it handles TLS. With no proxy, as on a local network, set it to `none`. Passwords and cookies then travel unencrypted.
- DATA is the folder that it saves in, which has to be on a disk that lasts. After the first start, set DATA_THERE=1, so that it won't start empty if that disk is missing. Back it up with `out/backup --from FOLDER --to NEW_FOLDER`, and never with cp.
- ADMIN_EMAIL and ADMIN_PASSWORD add an admin. Use an address that's yours, since its mail can reset the password. If no admin can sign in, a new address adds another.
- SMTP is the mail relay's HOST:PORT, and SMTP_LOGIN is user:password@HOST if it needs a login. MAIL_FROM is the sender's address, and SITE_URL is where a mail's links lead.

An earlier release, from before there were limits or before copies had keys, won't start on data that this one has written, so take a backup before you upgrade.
