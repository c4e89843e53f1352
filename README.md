# Em Dia

Em Dia is a training board for a cosmetics line, in Portuguese and English. The name means "up to date".

An operator may run a station only after learning its written procedure, and procedures change. When an engineer publishes a revision, the app shows each operator just the steps that were added, removed, reworded or moved since they last learned it. They confirm an ordinary change by reading it. A change to a step that's marked as critical suspends them until a trainer has watched a demonstration. The board shows who may run what, and the records download as a spreadsheet.

## Try it
The app is written in Stet, and needs Node 22.15 or later. Start it from this folder. The two settings add an admin, who can act as an engineer and as a trainer too.

    ADMIN_EMAIL=you@example.com ADMIN_PASSWORD=choose-a-long-one stet run

1. Open http://127.0.0.1:8080/?lang=en, and sign in with that address and password. Press **Load a sample factory**, and then **Load it**. The board says that the bottle filler has "5 of 5 cleared".
2. To publish a critical change, open **Procedures**, choose **Bottle filler**, and press **Write a revision**. Step 6 is critical, so change its "200 g" to "205 g", and press **Save and review**. The review says "5 people lose their qualification." Press **Publish revision 3**.
3. To see who is suspended, open **Board**. It says "Nobody is cleared to run Bottle filler.", and all five show as **Suspended** in that column.
4. To see what they're shown, press **Suspended** in Camila Araújo's row. Her lesson has only the step that changed:

       Weigh 5 bottles every 30 minutes, and stop if any is under 205 g.
       Before: Weigh 5 bottles every 30 minutes, and stop if any is under 200 g.

5. To record her demonstration, tick **Watched** beside that step, and press **Record 1 demonstration**. She's now **Up to date**, and the board says "1 of 5 cleared".

To sign in as an operator, open **People** and choose **Send an invitation** from Ana Paula Souza's menu. The link is printed in the terminal. Open it in a private window, choose a password, and sign in as ana.souza@example.com. Her list says "Do not run" for the bottle filler.

A trainer who has watched a whole shift can choose the rest of it under **Also watched**, and record them all at once. An engineer can also publish a revision for a later time, so that the crew can train first. Until then the board foretells each standing, and the engineer can move the revision, put it into effect or withdraw it from its own screen. NOTES.md has all the rules.

## What's proved, and what's only tested
Stet's compiler proves these for every call that returns. [The proofs in full](#the-proofs-in-full) gives each one's exact terms, and what it takes on trust.
- Nobody witnesses their own demonstration or signs in another's name, and no revision or training record is ever changed or erased. For loading the sample, these are only checked as it runs.
- A sign-off counts for the revision whose steps the lesson showed, even if another has since been published.
- Someone's standing comes from one comparison, of the revision that they learned with the current one, however many they missed.
- That comparison lists every step of both revisions, and a critical change among them needs a demonstration. A revision with the same wordings and marks, in the same order, costs nobody anything.
- A revision that's published for later changes nobody's standing until it takes effect, and then everyone gets the one that was foretold.
- Recording several people at once records all of them or none.
- An operator can't open someone else's training record.

These are only tested:
- Every screen is only tested, and so are accounts, the spreadsheet, and what happens with races and crashes.
- Telling a step's number from a quantity is only tested. So it isn't proved that renumbering or respacing a step leaves its wording the same.
- Matching a step with its earlier self is only tested if it's reworded, repeated or refers to another step.

## Limits
These are known, and not yet put right. WRITING.md has the limits on how a procedure's text is read.

**Someone can be cleared who perhaps shouldn't be.**
- Two people with one name can't be told apart in "Also watched", so a trainer can record the wrong one.
- The lesson's own person is chosen again whenever nobody else is, even if the trainer had unticked them. So a trainer who unticks Ana, then unticks Bia and ticks Caio, records both Ana and Caio. The form does name her, and counts two.

**Someone can work from old steps.**
- A replaced revision's own screen says only when it took effect, and not that it has been replaced. A lesson does warn of that.
- "Print" on the History tab prints the compared steps under the current revision's number. Only the "From" and "To" boxes say otherwise.

**Someone can be stopped needlessly.**
- A mistaken sign-off ahead can only be put right by revoking, which takes today's qualification too. "Choose all" makes that mistake easy for a whole shift.
- Recording a demonstration of a replaced revision can suspend someone. If Ana knows revision 1, and revision 3 undoes revision 2's critical change, she's up to date until she's recorded on revision 2.
- A mistyped email address can't be corrected once the person has a record. Inviting the right one makes a second person, who needs every demonstration again.

**The records can mislead an auditor.**
- Renaming someone changes the name on everything that they've signed, and the old name isn't shown. An admin can rename anyone, including themselves.
- Two stations with one name can't be told apart in the trainers' queue or in a person's record, which show no code. The spreadsheet has it.
- The spreadsheet can't be downloaded while every station is retired, since its button goes with the board.

## For engineers who write procedures
Read WRITING.md before you write or paste a real procedure. It says which numbers are labels or references, how critical marks carry over in a paste, what the review warns of, and the limits of each.

## The proofs in full
The rules below share three gaps.
- **No screen is proved.** It's only tested that the page shows the right answer, and sends back the lesson, the people or the draft that were on it.
- **The proofs take three lookups as given,** which are only tested: whether an assignment has lapsed, which revision is coming, and whether a sign-off is for today or ahead.
- **A proof covers the calls that return,** and takes the store's own code on trust. That a query answers, and doesn't refuse, is only tested.

**About saved data** (src/rules.stet). These are checked on every change as it runs. They're also proved for every change except loading the sample factory, which calls `skip_proof`.
- Nobody witnesses their own demonstration, confirms another person's reading, or signs in another's name.
- Only a trainer or an admin witnesses, revokes or assigns. Only an engineer or an admin changes stations and drafts, or publishes.
- No revision and no entry in a training record is ever changed or erased, and revisions are numbered with no gaps.
- Only an engineer or an admin sets a revision's time, moves it or withdraws it, in their own name and before its time has come. No time is set in the past, a first revision gets none, and a withdrawal has a reason.
- A revision doesn't take effect before the time that was last set. Once it has, or has been withdrawn, that's final. Every time that was set is kept.
- While a station's revision is coming, no draft of it is saved and no other revision is published.
- A sign-off is for a revision that exists, isn't withdrawn, and is later than any that the person has learned. A sign-off ahead doesn't count against one for today.
- A reading is saved only if there are changes since the revision that they learned, none of them is critical, and it doesn't clear someone who wasn't cleared.

That only an admin changes someone else's profile is checked on every change, and isn't proved. It's proved, in src/people.stet, that an invitation changes no profile that's already there.

**About sign-offs and standings** (src/sign_offs.stet, state.stet, posts.stet, board.stet, training.stet and drafting.stet).
- A sign-off is saved for the revision whose steps the lesson showed, even if another has since been published.
- Only signing off, revoking and loading the sample can add to a training record.
- A sign-off is accepted exactly when it's by the right person, the trainee is assigned, their record hasn't changed since the lesson was shown, and it's the kind that's due.
- A standing comes from one comparison, of the current revision with the one that the person has learned. That's the highest that they've signed off since any revocation, among those that have taken effect. A lesson shows one comparison too, however many revisions they missed.
- Someone who has signed nothing off, or nothing since a revocation, is never cleared, today or ahead.
- The board, the trainers' queue, a person's list, a lesson and a draft's review all give that standing. The board and the list leave out no assignment, the queue leaves out nobody who isn't cleared, and a review leaves out none of the crew who still work here.
- Publishing saves the draft that was reviewed, under the number that was shown. It's tidied first, and it's only tested that tidying drops just labels, spacing and blank rows, and keeps the critical marks.
- Publishing is accepted exactly when an engineer or an admin sends the station's current draft, the draft has a step, and no revision is coming. Publishing for later also needs a future time, and a revision that isn't the first.

**About recording several people at once** (src/sign_offs.stet and training.stet).
- It's accepted exactly when the people have the same lesson, none is sent twice, and that trainer could record each of them alone. A refusal changes nothing.
- Each of them gains the entry that they'd have got alone, with the same trainer, remarks and time. No other entry is added or changed. For a coming revision, nobody's standing today changes.
- The server's list for a lesson has everyone whom that trainer could record on it, and nobody else.
- It's only tested that the list has the right names, order and marks, that a refusal names the right people, and that requests end.

**About coming revisions** (src/standing_proofs.stet, schedules.stet and the files above).
- Publishing for later, moving, signing ahead and withdrawing change nobody's standing at any station.
- When the coming revision takes effect, at its time or by hand, it becomes current and everyone gets the standing that was foretold just before. The board, the queue, a person's list and the question before putting it into effect all foretell that one, and the queue leaves out nobody who isn't ready. What a lesson foretells is only tested.
- A withdrawn revision is never current or coming, and no standing rests on a sign-off of it. Its steps and note become the draft.
- A move is accepted exactly when an engineer or an admin sends the plan as it stands, and both the old time and the new are in the future.
- It's only tested that the server acts when the time comes or as it starts, that withdrawing and putting into effect are accepted when they should be, and that the counts, the order of the queue and the history are right.

**About a comparison** (share/comparison.stet, the files that it imports, and pasting.stet). These go by each step's wording, which is its text without labels and spacing. Working that out is only tested, and so is finding the runs, references and ranges.
- Renumbering and respacing cost nothing. The part that's proved is that a revision with the same wordings and critical marks, in the same order, asks for nothing and shows no change. Respacing can still change a wording, as from "3-minute" to "3 - minute".
- Only two other changes are free, and neither changes a critical mark. Dropping a published run of numbers takes at most one number from the start of a step. Keeping a reference right changes only its digits, to the new number of the step that it names.
- If a range is renumbered and an existing step enters or leaves it, the step that has the range shows as reworded. If that step is critical, it needs a demonstration. This isn't proved if the new revision also has the old wording somewhere.
- Every step of both revisions has a line, which says whether it was added, removed, reworded, marked or unmarked. If two steps have changed their order, at least one is shown as moved. Anyone with something to catch up on is shown a change.
- Unless it's free, a revision needs a demonstration exactly when its lines have a critical step that was added, removed, reworded or marked, or that has changed places with another. Then at least one line is flagged for the trainer.
- Without a demonstration, nobody meets a critical step that they didn't learn as one, goes on doing one that has gone, or meets two in an order that they didn't learn.
- No step is matched with two others. One that's in each revision just once, and has no reference, is matched with itself wherever it has gone.
- A pasted step that the draft has keeps the draft's mark. A critical step of the current revision that's pasted unchanged is critical whatever else the draft has, unless that has it as ordinary, in its own row or as its only copy. Both are proved for a step that isn't repeated and has no reference. The marks of any other, and what a series of pastes does, are only tested.

These two, in share/critical_steps.stet, don't depend on how the steps were matched. They aren't proved for a revision that drops a published run of numbers.
- Moving a step past a critical one needs a demonstration, if neither is repeated, reworded or has a reference.
- Ordinary changes suspend nobody, if no step is repeated or has a reference, and none passes a critical one. A step counts as passing if one that shares 40% of its words takes its place on the other side.

**About a review's warnings** (share/reference_warnings.stet and mark_warnings.stet). These take it as given which numbers are references, and which step became which.
- Every reference to a number that no step has gets a warning, and what each warning says of the two revisions is true.
- A reference that's left behind has a warning, and one that still names the same step has none. That's proved for a step that's in both revisions with as many references in each, and only tested for any other.
- A step is warned of as no longer critical exactly when it's ordinary and was critical. It's warned of as new exactly when it's added and ordinary, and a critical step is removed or reworded. Each of those is quoted, and it's only tested that no other is.
- So with no warning, either every critical step is still critical and isn't reworded, or every ordinary step was already an ordinary one.

**About the editor** (share/pasted_text.stet and steps.stet).
- Each pasted line that isn't blank is split into what's dropped and what's kept, and together those are the whole line, once its spacing is tidied. That's checked on every call. It's only tested that what's dropped is a label, and that tidying the spacing loses nothing.
- A row that's blank once it's tidied has no number, and the others count up from 1. That publishing gives them the same numbers is only tested.

**About privacy** (src/access.stet and privacy.stet).
- An operator can't open an entry in someone else's record, and the compiler checks that no query has another way in.
- What an operator gets by asking for the board, the queue, all the records, or a colleague's training or lesson doesn't depend on anything that's saved, even if it's a refusal.
- For anyone but an engineer or an admin, drafts make no difference to the list of procedures, a procedure, or the refusal to open a draft.

### What's only tested
- Telling labels and references from other numbers, splitting pasted text into steps, taking labels and spacing out of a wording, and splitting a step into words.
- Matching steps that are reworded, repeated or have references, and showing the fewest as moved. So for such steps it's only tested that ordinary changes suspend nobody, that passing a critical step does, and that references which are kept right cost nothing.
- That no other query or mutation gives away a draft, a colleague's standing or an email address.
- Counts of changed steps, requests for a trainer, accounts, and the spreadsheet.
- Every screen, and what happens with races, lost replies and crashes. src/sign_offs.tests also compares the server with a plain model, on drawn revisions, plans and stale screens. src/shifts.tests compares a shift that's recorded at once with one that's recorded in turn, on drawn histories.
- That data from before revisions could be published for later still opens, and that a revision with labels such as "2-" in its steps can lose them at no cost, in test/old_data.py.

test/largest.py runs 40 stations, with every step rewritten in every revision, through the built server. The board is worked out afresh after each save, and there it takes about 0.3 s, or 0.6 s if every step has a reference or every station has a revision coming. Recording 60 people at once on the longest procedure takes about 0.02 s, or about 1 s if they've all asked for a trainer for both revisions, which was timed by hand. No native speaker has read the Portuguese.

## Finding your way
To see your edits as you make them, start it with `stet run --watch`, and open port 8081. To check a change, run `stet prove --thorough` and then `stet test --thorough --scripts`. AGENTS.md says what to watch for.
- share/ has what the server and the editor both use. A file's `spec fn`s say what its claims mean.
  - For what a step says, read steps, labels and references.
  - For the comparison, read pairing, demand, comparison and standing. published_numbers lets a revision lose numbers that it was published with, and comparison_proofs has only lemmas.
  - For a paste, pasted_text and outlines split a document into steps, and pasting and look_alikes give those their marks.
  - The review's warnings are in reference_warnings and mark_warnings.
- src/ is the server. Start with state.stet, rules.stet and access.stet, and then schedules.stet for what happens to a coming revision. Its .tests files test the screens too, and sample.tests follows the example above.
- site/src/ is the page, and site/catalogs/pt.json is its Portuguese.

The page uses Stet's look, data_table, sortable, dialog, toasts, tabs, menus, tooltips, MultiSelect and icons. It leaves out these parts:
- extra/diff_view puts old and new words side by side in one sentence, where "70" beside "78" is easily misread, and has no place for a step's tick box. A reworded step is drawn from `diff.words` instead, with each wording on its own line.
- MultiSelect is left out of "Also watched", which has tick boxes. A trainer has to see the whole shift and its marks without opening a list or a phone's keyboard, and a row mustn't move from under a gloved finger when it's chosen.
- extra/panes, since the side column has to drop below the steps on a phone, and has nothing to resize.
- Shortcuts, since the line's screens are touched, and no task here is repeated enough to need them.

## Putting it online
Stet's pages are experimental. Any admin can demote or disable the others.

For a hosting service, run `stet release --verify --target x86_64-linux-gnu` and then `stet deploy docker`, which adds a Dockerfile and out/backup. Ship everything in out/, and give it these settings. `stet doc DEPLOY BACKUPS` has the rest.
- HOST=0.0.0.0 serves other machines, and PORT is 8080 by default. HOSTS lists the names that people call it by, separated by commas, such as notes.example.com or a router's nas.lan or nas.fritz.box. The server refuses any other, apart from an address or a local name such as localhost.
- STET_BEHIND_PROXY=https says that a proxy in front of it handles TLS. With no proxy, as on a local network, set it to `none`. Passwords and cookies then travel unencrypted.
- DATA is the folder that it saves in, which has to be on a disk that lasts. After the first start, set DATA_THERE=1, so that it won't start empty if that disk is missing. Back it up with `out/backup --from FOLDER --to NEW_FOLDER`, and never with cp.
- Revisions take effect by the server's clock, so keep that right. A release from before they could be published for later won't start on data that has one.
- ADMIN_EMAIL and ADMIN_PASSWORD add an admin. Without them a new server starts, but has nobody to invite anyone. Use an address that's yours, since its mail can reset the password. If no admin can sign in, a new address adds another.
- SMTP is the mail relay's HOST:PORT, and SMTP_LOGIN is user:password@HOST if it needs a login. MAIL_FROM is the sender's address, and SITE_URL is where a mail's links lead.
