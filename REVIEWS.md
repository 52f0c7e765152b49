# Reviews

## 2027-01-09, at 5853b37
One bug, on the junior's page. I found none in the marking, the freeze, who sees what, or the saved data.

### Bug: a reload or Back silently undoes "Put back", and the next try loses full credit
Seen in Chromium against the built server, and in a scene.

**Input.** Load the samples. As a junior, open Daniel Reyes (348, 30, 130,000) and decide. Then, without leaving the screen:
1. Change "Foreign earned income" to 100000 and press "Check my reversal". It's "Not reversed", and the next try starts from those numbers.
2. Press "Put back" beside the income, and then type 329 for the days abroad. The form has 329, 30, 130000.
3. Reload, as a phone may do by itself.
4. Press "Check my reversal".

**Right answer.** After step 3 the form has 329, 30, 130000, which earns full credit, or else the page says that it couldn't keep her changes. README.md says that unsaved typing comes back after a reload, and a form that comes back in part shouldn't look whole. A try can't be taken back, and she has only three.

**What it did.** The form came back as 329, 30, **100000**, which she had never had, with no notice. The only signs are that number, its highlight and "2 facts changed". The try was marked "Changed too much". "All cases" and then Back does the same, in place of the reload (seen with Maya Okafor, and 330 days). If she types first and presses "Put back" second, both changes are lost, but a notice says so.

### For the owner to decide
I saw each of these. None is clearly against the rules, but each could hurt a user. The names are those of the ticket's cases.
- **A renamed fact keeps its values, with no warning.** Sue rewrote "Days abroad at least 330" as "Days in the US at most 35", in an open test. Dana then had 340 days in the US, and her answer changed. README.md names this gap.
- **Removing a condition has no warning,** though a new unit has one. Sue removed "Days abroad" and added it again before saving. Dana's value was gone, and the open test vanished for juniors.
- **"Not carried over" goes stale if the chosen test is edited while the form is open.** When its "Days abroad" became months, or its "Income" was removed, the form dropped Dana's value and limits with no notice, and didn't name the fact until a reload. When it gained "Days abroad", that stayed blank and listed. A copy that was already on its way was saved without the fact, and its card said "Missing".
- **Back reads the original again, as a reload does.** Sue typed a note in a copy's form, looked at People, and came back. The original had been edited meanwhile, so her note now stood beside another name and other numbers, with no notice. NOTES.md names only opening and reloading.
- **A copy can be saved twice.** If Save's reply is lost and she reloads, the form is filled in again, with no sign that it was saved. Saving made a second Dana, who can't be removed once a junior has answered her.
- **Names that look the same can count as two facts.** "Days abroad" with two spaces in the middle, or a no-break space, is accepted beside "Days abroad" in one test. With two spaces, a copy's form has a blank "Days abroad" and also lists it under "Not carried over".
- **A long title with no spaces makes a phone scroll sideways,** on the test's screen and on a client's form. Mine was "FBAR_FinCEN114_aggregate_threshold_2027_revised_v2".

### What I tried
- **Marking, on the built server:** 300 random clients with limits, and 782 tries, against a search of every possible answer. Each answer key and grade agreed.
- **Strangers and roles:** seniors' calls as a visitor and as a junior, inviting an address again or in other capitals, a senior taking over or withdrawing an admin's invitation, and a demotion while a screen is open.
- **Repeats, races and restarts:** eight tries at once, four loads of the samples at once, double clicks, lost and late replies, and a kill of the server, after which the report was the same.
- **Size:** one test with 1,000 clients, every text and amount at its limit, and 8,000 attempts. Listing, copying and deleting it, the report and a junior's screens each took the server under 0.1 s.
- **The forms, in scenes:** a reload, Back, a closed tab and a sign-out, while the original, the test or the client was edited, frozen, closed or removed. Also two editors at once, odd numbers such as "1,5" and "130.000", markup in names, and pictures at a phone's width.

## 2027-01-09, at b57708a
A second look, at the same code, mostly in Chromium against the built server. I found one more bug, on the senior's page. It's less serious than the one above, which hasn't been fixed.

### Bug: a client's form shows a saved fact as blank, and saving can then drop its limits
**Input.** Presence and Dana are as in the ticket's cases.
1. Sue presses "Edit" on Dana, types nothing, and switches to another tab of the browser.
2. There she adds a condition to Presence, "Age at least 65 years", and saves. She then edits Dana, gives her an Age of 70 and "Can't change", and saves. The answer key lists only US stay.
3. She goes back to the first tab, changes the teaching note, and presses "Save the client".

**Right answer.** The form has Age as it's saved, 70 and "Can't change", since she never touched it there. A reload shows that. Saving a new note leaves the facts and the answer key alone.

**What it did.** The form gained the Age row, but **blank and with no limits**, and it was still so 30 seconds later. Other changes from the second tab, such as a new income, do come in, so it looks up to date. Save was refused with "This is required." Once she had typed 70, Save asked "Facts: This changed while you were editing. Keep mine / Use theirs", which names no fact and doesn't show what's saved. "Keep mine" and Save erased the "Can't change" that the form had never shown, and the answer key gained "Age: 70 years → 64 years". A junior's answer would freeze that. "Use theirs" keeps the limit.

The same happens if step 2 gives a condition a new unit and fills that in again. It doesn't if the form stays in view and the two saves are a few seconds apart.

### For the owner to decide
- **Inviting someone again resets their role, with no notice.** An admin invited Pat as a senior, and then filled in the form again to send a new link, leaving the role as it starts. Pat became a junior.
- **Disabling someone who's invited ends their link for good.** After "Enable" they're still listed as invited, but the link is refused as used or expired.
- **A browser that's set to German or French won't take an amount as the app writes it.** The page shows $130,000, but in German "130,001" gets "That could be two numbers. Write 130001 or 130,0010." No try is spent.
- **A reload drops the ticks under "Nothing would change it",** with no notice, and goes back to "Alter the facts". README.md says that an unsent try may not come back whole.
- **Each new ADMIN_EMAIL adds an admin, even while another can sign in.** They're all named "Admin", and no screen changes a name once its owner has joined.

### What I tried
- **Seniors' typing:** 163 random sessions over the five forms for tests and clients, each with three reloads or Backs. Every field came back as it was left.
- **Several tabs:** nine at once, one left in the background while conditions were added, removed or given a new unit, and an abandoned draft of a test that someone else then edited.
- **A shared browser:** signing out in one tab with a try typed in another, Back after a junior signs in where a senior was, and disabling a senior whose screen is open. Nothing leaked, or was sent in the wrong name.
- **Accounts:** two admins demoting each other at once, 200 times, and then disabling each other. One was always left. Also restarts with ADMIN_EMAIL naming a demoted, disabled, junior or invited account, 150 invitations in a row, and odd addresses.
- **The saved data:** a journal that's cut short, has a bit flipped or is missing, and a second server on one folder. Each time the server refused to start, and said why. A folder reached through a link works, and a Save pressed while the server was down was saved once. I didn't try `stet release` or out/backup.
- **Input:** numbers written 17 ways in four browser languages, none of them misread. NUL, a byte order mark, line separators and right-to-left marks in names and stories. Double clicks on buttons whose label then changes, a slow network, and a try sent offline.
- **Size:** 60 juniors answering 30 cases at once with the report open, and pictures of the result at a phone's width. A test's screen with 1,000 clients drew in under 2 s.
