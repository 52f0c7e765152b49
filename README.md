# What Would Change the Answer

A web app for training advisers to Americans abroad, written in Stet. A senior writes a practice eligibility test as a few numeric conditions, and adds fictional clients. A junior decides whether each client qualifies, and then alters the facts just enough to reverse the result. The app marks each try, and shows the senior which thresholds are misunderstood, how, and by whom.

SPEC.md is the brief. NOTES.md has the open questions and the rules.

## Starting it

    ADMIN_EMAIL=you@example.com ADMIN_PASSWORD=a-long-password stet run --watch

Open http://127.0.0.1:8081, sign in as that admin, and press "Load the samples". To be a junior, create an account in a private window. Its code is printed in the terminal, in place of mail. On the People screen, seniors invite and disable juniors, and admins give roles. Any admin can demote or disable another. The server also starts with no settings, but then nobody can write a test.

`stet prove` checks the proofs, and `stet test` runs the tests. Those and `stet run --watch` need Node 22.15 or later.

## What's proved

Of the marking, for every test, client and try (src/marking_proofs.stet):
- A try gets full credit exactly when it reverses the result, no reversal changes fewer facts, and it would stop working if any one fact were moved less. It's marked "not reversed" exactly when the result stays the same.
- Every case has a worked answer, and each worked answer earns full credit.

Those proofs rely on what "at least" and the other three comparisons mean, and on being handed the right client's facts. Both are only tested.

Of every mutation, given that Stet's store works as documented (`State.rules` in src/state.stet):
- Once anyone has answered a case, its test can't be reworded or deleted, and that client can't be changed or removed.
- Only a junior answers, only in their own name, and only under an open test. A decision or a try is never changed or removed.
- Only a senior writes a test, and only its author or an admin changes it or its clients.

Attempts are private rows. Apart from those rules, only two functions can look inside one. It's proved that one reads only for the id of the attempt's owner, and the other only for a senior. That queries pass the caller's own id is only tested.

## What's only tested

- A junior learns nothing of drafts or of others' attempts. Tests compare the server's replies with the secret and without it.
- The result, the worked answer and the teaching note are held back until they're due, and a finished case takes no more tries.
- The hints, the senior's report, and every figure and drawing on the page. Nothing about the page is proved.
- Screens that are out of date, people acting at once, lost replies, crashes and restarts.

## The code

- share/eligibility.stet defines a test's rule, and src/marking.stet marks a try. Start with those.
- src/state.stet has the saved data, src/rules.stet what every change has to pass, and src/access.stet who may see and do what.
- src/tests.stet, clients.stet and results.stet serve seniors, and practice.stet serves juniors. The screens are in site/src/.

The page uses Stet's look, data table, tabs, dialog, avatar and icons. The number line and the bar chart are drawn by hand, since this copy of Stet has no part for charts. Clients are cards and not a data table, since each has a story and a worked answer.

## Putting it online
Stet's pages are experimental, and `stet doc KNOWN.pages` lists their known bugs.

For a hosting service, run `stet release --verify --target x86_64-linux-gnu` and then `stet deploy docker`, which adds a Dockerfile and out/backup. Ship everything in out/, and give it these settings. `stet doc DEPLOY BACKUPS` has the rest.
- HOST=0.0.0.0 serves other machines, and PORT is 8080 by default. HOSTS lists the names that people call it by, separated by commas, such as notes.example.com or a router's nas.lan or nas.fritz.box. The server refuses any other, apart from an address or a local name such as localhost.
- STET_BEHIND_PROXY=https says that a proxy in front of it handles TLS. With no proxy, as on a local network, set it to `none`. Passwords and cookies then travel unencrypted.
- DATA is the folder that it saves in, which has to be on a disk that lasts. After the first start, set DATA_THERE=1, so that it won't start empty if that disk is missing. Back it up with `out/backup --from FOLDER --to NEW_FOLDER`, and never with cp.
- ADMIN_EMAIL and ADMIN_PASSWORD add an admin. Use an address that's yours, since its mail can reset the password. If no admin can sign in, a new address adds another.
- SMTP is the mail relay's HOST:PORT, and SMTP_LOGIN is user:password@HOST if it needs a login. MAIL_FROM is the sender's address, and SITE_URL is where a mail's links lead.
