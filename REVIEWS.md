# Reviews

## 2027-01-09, at 5853b37
One bug, on the junior's page. I found none in the marking, the freeze, who sees what, or the saved data.

### Bug: a reload or Back silently undoes "Put back", and the next try loses full credit
Seen in Chromium against the built server, and in a scene.

**Input.** Load the samples. As a junior, open Daniel Reyes (348, 30, 130,000) and decide. Then, without leaving the screen:
1. Change "Foreign earned income" to 100000 and press "Check my reversal". It's "Not reversed", and the next try starts from those numbers.
2. Press "Put back" beside the income, and then type 329 for the days abroad. The form has 329, 30, 130000.
3. Reload, as a phone may do by itself.
4. Press "Check my reversal".

**Right answer.** After step 3 the form has 329, 30, 130000, which earns full credit, or else the page says that it couldn't keep her changes. README.md says that unsaved typing comes back after a reload, and a form that comes back in part shouldn't look whole. A try can't be taken back, and she has only three.

**What it did.** The form came back as 329, 30, **100000**, which she had never had, with no notice. The only signs are that number, its highlight and "2 facts changed". The try was marked "Changed too much". "All cases" and then Back does the same, in place of the reload (seen with Maya Okafor, and 330 days). If she types first and presses "Put back" second, both changes are lost, but a notice says so.

### For the owner to decide
I saw each of these. None is clearly against the rules, but each could hurt a user. The names are those of the ticket's cases.
- **A renamed fact keeps its values, with no warning.** Sue rewrote "Days abroad at least 330" as "Days in the US at most 35", in an open test. Dana then had 340 days in the US, and her answer changed. README.md names this gap.
- **Removing a condition has no warning,** though a new unit has one. Sue removed "Days abroad" and added it again before saving. Dana's value was gone, and the open test vanished for juniors.
- **"Not carried over" goes stale if the chosen test is edited while the form is open.** When its "Days abroad" became months, or its "Income" was removed, the form dropped Dana's value and limits with no notice, and didn't name the fact until a reload. When it gained "Days abroad", that stayed blank and listed. A copy that was already on its way was saved without the fact, and its card said "Missing".
- **Back reads the original again, as a reload does.** Sue typed a note in a copy's form, looked at People, and came back. The original had been edited meanwhile, so her note now stood beside another name and other numbers, with no notice. NOTES.md names only opening and reloading.
- **A copy can be saved twice.** If Save's reply is lost and she reloads, the form is filled in again, with no sign that it was saved. Saving made a second Dana, who can't be removed once a junior has answered her.
- **Names that look the same can count as two facts.** "Days abroad" with two spaces in the middle, or a no-break space, is accepted beside "Days abroad" in one test. With two spaces, a copy's form has a blank "Days abroad" and also lists it under "Not carried over".
- **A long title with no spaces makes a phone scroll sideways,** on the test's screen and on a client's form. Mine was "FBAR_FinCEN114_aggregate_threshold_2027_revised_v2".

### What I tried
- **Marking, on the built server:** 300 random clients with limits, and 782 tries, against a search of every possible answer. Each answer key and grade agreed.
- **Strangers and roles:** seniors' calls as a visitor and as a junior, inviting an address again or in other capitals, a senior taking over or withdrawing an admin's invitation, and a demotion while a screen is open.
- **Repeats, races and restarts:** eight tries at once, four loads of the samples at once, double clicks, lost and late replies, and a kill of the server, after which the report was the same.
- **Size:** one test with 1,000 clients, every text and amount at its limit, and 8,000 attempts. Listing, copying and deleting it, the report and a junior's screens each took the server under 0.1 s.
- **The forms, in scenes:** a reload, Back, a closed tab and a sign-out, while the original, the test or the client was edited, frozen, closed or removed. Also two editors at once, odd numbers such as "1,5" and "130.000", markup in names, and pictures at a phone's width.
