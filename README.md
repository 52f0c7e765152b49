# What Would Change the Answer

This is a web app for training junior advisers to Americans abroad. A senior adviser writes a practice eligibility test as a few numeric conditions, and adds fictional clients, with limits on how far each fact could really change. A junior decides whether a client qualifies, and then alters the facts just enough to reverse the result, or says that nothing would. The app marks each try, and shows the senior which thresholds are misunderstood, and by whom.

It's written in Stet. SPEC.md is the owner's brief, and NOTES.md has the rules.

## Trying it

Start the server from this folder. It saves its data in data/, and these steps take it that you have none yet.

    ADMIN_EMAIL=you@example.com ADMIN_PASSWORD=a-long-password stet run

1. Open http://127.0.0.1:8080, and sign in with that address and password. You're an admin, which is a senior who also gives out roles. Press "Load the samples".
2. Seniors don't answer cases, so invite a junior. On "People", enter the name `Jo` and the email `jo@example.com`, and press "Invite". The terminal prints a link in place of sending mail.
3. Open that link in a private window. Set the password `a-long-password`, and sign in with it as `jo@example.com`.
4. As Jo, open "Daniel Reyes". His test needs at least 330 days abroad, at least 12 months with a tax home abroad, and an income of at most $130,000. He has 348 days, 30 months and $130,000. Mark all three "Met", answer "Yes", and press "Send my decision".
5. Change "Foreign earned income" to `140000`, and press "Check my reversal". That reverses the result, but is marked "Changed too much".
6. Change it to `130001`, and check again. That's the nearest number that works, so it's marked "Full credit".
7. Back in the admin's window, open "Tests", and press "See what 1 answer says about its thresholds". The income comes first, with "Misunderstood in 1 of 1 answer" and "Go over it with Jo.", since her first try went too far. The "Juniors" tab has her scores and leads to her tries.

To write your own, press "New test", save it, add a client, and press "Open to juniors". "Copy to…" on a client's card fills in a new client under another test.

## Known limits

- Type amounts as plain digits, which always work. "$130,001" is refused, and so is "130,001" in a German or French browser.
- A condition keeps its clients' values until it's removed or given a new unit, since the app can't tell a corrected spelling from a different fact. So if "Days abroad" becomes "Days in the US", a client's 340 days stay. To be asked for new values, add a condition and remove the old one.
- Facts' names that differ only in their inner spaces count as two facts.
- A reload or Back in a copy's form reads the original client again, so it picks up any change to them.
- If a reply is lost and you then reload, a notice may doubt a try or a copy that was in fact saved.
- Inviting someone again gives them the role that's in the form. Disabling someone who's invited ends their link.
- Every new ADMIN_EMAIL adds an admin, even while another can sign in. Any admin can demote or disable another.

## What's proved

`stet prove` proves these of the server, for every input. It takes Stet's store, sign-in and libraries on trust, and says nothing of the page, of speed, or of a call that panics.

- **Marking.** A try gets full credit exactly when it reverses the result with the fewest facts, and none could move less. The label on each move, such as "Too far", is true.
- **Limits.** Every case can be solved, by a reversal within its limits or by ruling it out, and never both. A ruling is marked rightly. A junior's worked answer lists only reversals that fit and earn full credit, and lists one whenever any fits.
- **Privacy.** Nothing that a junior gets from their list, a case or a try depends on anyone else's attempts, on a draft, or on the note of a case that they haven't finished. The result is sent only once they've decided, and the worked answer only once they've finished.
- **Attempts.** Only a junior answers, in their own name and under an open test. A decision or a try is saved as it was sent, and is never changed or removed. No try breaks a limit, or follows one that solved the case.
- **Freezing.** Only its author or an admin changes a test or its clients. Once a case is answered, its test can't be reworded or deleted, and its client can't be changed or removed.
- **Editing.** Saving a test keeps its clients' values and limits for each condition that has kept its unit, and a new condition or unit starts with none. Adding, editing or removing a client changes no other.
- **"Copy to…".** The server offers each of the original's values, with its limits, to just the fact of the same name and unit. It refuses a second client under the key that marks one copy.
- **The report.** It counts each attempt once. Each junior's and each case's totals are right, and so are the counts of answers that misread or misunderstood each threshold.

Two things are checked at run time instead. Each client's values are checked against their own limits whenever the client is made or read. Attempts that an earlier release saved are checked against their cases as a new release starts.

## What's only tested

`stet test` runs the tests, and needs Node 22.15 or later. `stet test --scripts` also needs Python 3.

- The whole page is only tested, including its hints and warnings, "Not carried over", its keeping of unsaved typing, and its keeping one key for each copy.
- Signing in, invitations and roles are only tested, and so is refusing the seniors' calls to juniors and visitors.
- The senior's answer key and the choice of the next case are only tested. So is the completeness of a worked answer, and of a junior's list of misunderstood thresholds.
- The report's charts, its names, "All or any" and "Possible or not" are compared with a plain model on generated classes.
- Saving all that a senior typed, copying a whole test, refusing to delete one that has changed, and accepting a fresh copy of a client are only tested. So is which spellings count as one fact.
- Tests also cover people acting at once, lost replies, crashes, data from an earlier release, and requests that might make the server panic.

## The code

The server is in src/, the page is in site/src/, and what both use is in share/. AGENTS.md says how to work on them.

- Start with share/eligibility.stet, which defines a test's rule, share/limits.stet, which says which facts are stuck, and src/marking.stet, which marks a try.
- src/state.stet has the saved data, src/rules.stet has what every change must pass, and src/access.stet says who may see and do what.
- Seniors are served by src/tests.stet, clients.stet, copying.stet and results.stet, and juniors by src/practice.stet.
- Most claims are beside the code that they're about, and the src/due_*.stet files define their words. The rest are in src/marking_proofs.stet, limits_proofs.stet and privacy.stet.

The page uses Stet's look, data table, tabs, dialog, avatar and icons. The number line and the bar chart are drawn by hand, since this copy of Stet has no part for charts. Clients are cards and not a data table, since each has a story and a worked answer. "Copy to…" opens a dialog and not a menu, since its tests are fetched once it's open, each has a line of badges, and there may be none.

## Putting it online

Stet's pages are experimental, and `stet doc KNOWN.pages` lists their known bugs.

For a hosting service, run `stet release --verify --target x86_64-linux-gnu` and then `stet deploy docker`, which adds a Dockerfile and out/backup. Ship everything in out/, and give it these settings. `stet doc DEPLOY BACKUPS` has the rest.
- HOST=0.0.0.0 serves other machines, and PORT is 8080 by default. HOSTS lists the names that people call it by, separated by commas, such as notes.example.com or a router's nas.lan or nas.fritz.box. The server refuses any other, apart from an address or a local name such as localhost.
- STET_BEHIND_PROXY=https says that a proxy in front of it handles TLS. With no proxy, as on a local network, set it to `none`. Passwords and cookies then travel unencrypted.
- DATA is the folder that it saves in, which has to be on a disk that lasts. After the first start, set DATA_THERE=1, so that it won't start empty if that disk is missing. Back it up with `out/backup --from FOLDER --to NEW_FOLDER`, and never with cp.
- ADMIN_EMAIL and ADMIN_PASSWORD add an admin. Use an address that's yours, since its mail can reset the password. Every new address adds another admin. Until there is one, nobody can write a test.
- SMTP is the mail relay's HOST:PORT, and SMTP_LOGIN is user:password@HOST if it needs a login. MAIL_FROM is the sender's address, and SITE_URL is where a mail's links lead.

An earlier release, from before there were limits or before copies had keys, won't start on data that this one has written, so take a backup before you upgrade.
