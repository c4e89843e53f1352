# Notes

No question about the spec is open.

## Rules that always hold

### Who may see and do what
| | Operator | Trainer | Engineer | Admin |
|-|-|-|-|-|
| Read published procedures, and compare their revisions | yes | yes | yes | yes |
| See their own training, confirm their own reading, and ask for a trainer | yes | yes | yes | yes |
| See the board, and everyone's training | | yes | yes | yes |
| Assign people to stations, record demonstrations, and revoke qualifications | | yes | | yes |
| Add and retire stations, see and write drafts, and publish revisions | | | yes | yes |
| Move a coming revision, put it into effect now, or withdraw it | | | yes | yes |
| Invite and disable people, give roles, and load the sample factory | | | | yes |

- Nobody joins without an invitation, and a visitor sees nothing but the sign-in form.
- Anyone can be assigned to a station, whatever their role. An admin trains and publishes under the same rules as anyone else.
- Everyone on the board or in a crew can always be reached, without a reload.

### Qualifications
- Nobody is cleared to run a station until a trainer has watched them work it, even if no step is critical.
- A critical change suspends a qualification, and no amount of reading ends a suspension. An ordinary change suspends nobody.
- Renumbering steps or changing spacing never costs anyone a qualification, and gives them nothing to read. Renumbering is changing only labels, or references so that they name the same steps. A number and a dash before a step's sentence are a label however they're spaced. WRITING.md says which other numbers are labels or references, and where spacing still matters.
- Changing any other number always shows as a change, and in a critical step it needs a demonstration. So does changing a range so that an existing step enters or leaves it.
- Missed revisions are judged as one comparison, between the current revision and the highest that someone has learned among those that have taken effect. They're shown every step that was added, removed, reworded or moved between those two, and a change that was made and then undone costs them nothing.

### Sign-offs
- Nobody witnesses their own demonstration, confirms reading for someone else, or signs in another's name.
- A sign-off counts only for the revision that was on the screen, even if another has since been published.
- A sign-off never takes anyone back to an earlier revision, and isn't recorded twice. Catching up on the current revision after signing ahead isn't going back.
- Recording several people at once gives the same records and standings as recording them one at a time. Either everyone who was chosen is recorded or nobody is, and nobody else ever is.
- Nothing in a training record is ever changed or erased.

### Procedures
- What's published is the draft that the engineer reviewed, in their own name.
- A published revision is never changed or erased, and revisions are numbered 1, 2, 3 with no gaps.
- The review warns of each reference that a draft leaves behind, and of none that still names the same step.
- The review warns of each step that's no longer critical. If the draft removes or rewords a step that's critical in the current revision, it also warns of each added step that's ordinary, and quotes the critical ones as they were. Rewording an ordinary step and marking it doesn't count, since no mark can have been lost.
- A warning doesn't stop publishing, rewrites nothing, and changes no mark and nobody's standing.
- Pasting drops no visible character without showing that first.
- A paste keeps the critical marks. A critical step of the current revision that isn't repeated, and is pasted unchanged, stays critical whatever was pasted before, unless an engineer took its mark off. Steps that differ only in a reference count as repeated, and where repeated steps can be read as keeping their order, their marks keep that order. A mark that's only in the draft doesn't outlast a paste that drops its step.

### Coming revisions
- A revision takes effect when it's published, or at a later time that's set for it, even if the server was off or the station is retired. A station's first takes effect at once, and a time that has passed is refused.
- While one is coming, that station's draft can't be written or published.
- Until a revision takes effect, publishing it, moving it, signing it off and withdrawing it change nobody's standing.
- When it takes effect, everyone gets exactly the standing that the board last foretold, and it can no longer be moved or withdrawn.
- A withdrawn revision never takes effect, takes no more sign-offs, and never clears anyone.
- No time that was set and no withdrawal is ever changed or erased, and each has who did it and when.

## Other rules

### What counts as a change
- It's a critical change to add, remove, reword or move a step that's critical in either revision, to mark a step as critical, or to move an ordinary step past a critical one. Only taking the mark off a step is an ordinary change.
- A change of capitals or punctuation is a rewording. A space between two digits is wording, as in "2 5 L drums", unless it's before a group of three, as in "1 000".
- Steps are matched by what they say. One that shares under 40% of its words with the step it replaces, or under 70% if it has also moved, shows as removed and added.
- A reworded step is only taken to have passed a critical one if no step on its own side is that close to it, but an unchanged step is always matched first. So if "10 min" before a critical step and "5 min" after it become "15 min" and "10 min", the "10 min" has passed it, which suspends.
- If a step loses its critical mark and either revision has it twice, the app can't tell which copy was critical. Where one answer means that the critical copy was removed or moved, it may ask for a demonstration, and the review shows that first.

### Catching up
- People may run a station while they have ordinary changes to read, and there's no deadline for reading.
- If a comparison has both kinds of change, the demonstration covers the whole revision, and the operator doesn't also confirm reading.
- Confirming an older revision is refused if it would end a suspension. Any other sign-off for an older revision is accepted, and counts for that revision.
- The tick boxes before a sign-off are an aid on the page. Only the sign-off is saved.
- Someone who needs a demonstration can ask for a trainer, for the current revision, the coming one or both. A request ends once that demonstration isn't needed, and lapses when its revision is withdrawn or a later one takes effect. A trainer needn't wait for it.
- The trainers' queue has today's demonstrations, and then those needed ahead, with the soonest revision first. Within each, those who have asked come first.
- A trainer can revoke a qualification, with a reason, which is how a mistaken sign-off is put right. That cancels a sign-off ahead too, and is possible with only that. The person then needs a demonstration, as if they were new.
- "Also watched" records several people on one lesson. The boxes are ticked once, and each person gets an ordinary entry with the same remarks and time.
  - It offers the rest of the crew who need a demonstration for the lesson's revision, current or coming, and are compared from the same learned revision, or likewise from none. It never offers the trainer, and offers nobody more once a later revision has replaced the lesson's. They're in order of name, and those who have asked for a trainer for that revision are marked.
  - Nobody is chosen at first, and "Choose all" doesn't choose someone who joins the list afterward. Whoever is chosen stays chosen until the trainer unticks them, and is recorded for the revision on the screen.
  - If someone who is chosen can no longer be recorded, because their record has changed or they've left the crew, they're marked, and recording is refused, naming them. The ticks, the remarks and the other choices are kept. That goes for the lesson's own person too, so the form stays for as long as someone else is chosen.

### Writing a procedure
- A station has one draft, which its engineers share. Signing out erases a draft that's on the device and was never saved.
- A procedure has 1 to 100 steps of up to 500 characters. A row that's blank, or has only a label, is dropped when the draft is published. So it has no number in the editor, and isn't counted in a refusal or toward the 100.

### Training ahead
- Signing ahead is one comparison with the highest revision that someone has learned, leaving out withdrawn ones. They're ready if they'd be cleared were the coming revision to take effect now. In English, "ready" is only said of that, and someone with a request has "asked for a trainer".
- Someone who is suspended today can get ready by reading, if the coming revision has only ordinary changes since the one that they learned, as when it undoes the critical one. They stay suspended until it takes effect.
- Putting a revision into effect now is refused if whom it would suspend has changed since that was shown. So is withdrawing it, if the number who have signed it off has changed. That counts everyone whose sign-off of it stands, even if they've since left or been taken off the station, and not one that was revoked.
- A withdrawal needs a reason, which everyone can read. The revision keeps its number, its steps and note become the draft, and lessons leave out its note. Its sign-offs stay in the records and the spreadsheet, marked. The next revision is reviewed against the current one.
- Taking effect is saved, so setting the server's clock back doesn't undo it. If a full or broken disk keeps it from being saved, every screen warns of that until it is, and the revision still can't be moved or withdrawn.

### People and stations
- Each person needs an email address of their own, so inviting an address again under another name is refused. An invitation can't be withdrawn once the person has a training record.
- Only a station with a published procedure can have people assigned. Taking someone off a station, or disabling them, takes them off the board and keeps their record, so they're judged from it if they come back.
- A retired station leaves the board and takes no sign-offs, and keeps its revisions, crew and records for if it's put back in service. Its procedure can still be revised, and the review says whom that would suspend.
- No two stations share a code, but codes that only look alike are different, as with "É" typed as one character or two, or with an invisible character.
- The sample factory loads only while there are no stations. Like any other records, its revisions and sign-offs can't be erased.

### Screens and records
- The page is in Portuguese or English, by the browser's language or the person's choice. Procedures are shown as they were written.
- Screens show and take times in the reader's zone. The spreadsheet has them in UTC, and includes people who have left and stations that are retired.
- Records show each person's current name, which only an admin can correct.
- The board, a crew and a training record show their count and page buttons if they have over 25 rows, or more than one page.
