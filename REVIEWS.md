# Reviews
The four bugs below have been fixed, and the review now warns of the second review's first two gaps. The other gaps stand.

## 2027-01-08, of commit e2b8f05
Two bugs, both in writing a procedure. None was found in sign-offs, standings, coming revisions or "Also watched".

### What was tried
- **On the page:** "Also watched" with clicks while it's being sent, a reload, a minute offline, a withdrawal, the revision taking effect, and remarks that are too long or look like a formula. Also two engineers in one draft, a draft that changes under its review, and times in the past and in 9999.
- **On the built server:** a visitor, 16 overlapping shifts recorded at once, extreme revision numbers, a kill and restart, and a revision whose time came while it was off. With 300 people and 90,000 entries, the board took 0.1 s and all the records 0.5 s.
- **On text:** some 25 pairs of odd numbers and spacings, and 4,000 drawn pastes of a wrong document and then the right one. In Chromium, a key takes 0.1 to 0.3 s in the longest procedure.

### Bugs
**1. Pasting the wrong document and then the right one can take a step's critical mark off.**
- **Input.** The current revision is "Resfrie a 45 °C", which is critical, and "Misture por 5 min". In the editor, paste the two lines "Agite por 10 min" and "Aqueça a 40 °C". Then paste the current revision's two lines, exactly.
- **Right answer.** "Resfrie a 45 °C" is critical, and nothing has changed. NOTES.md says that a pasted step gets the current revision's mark if the draft no longer has the step. The draft didn't: after the first paste the editor counted that step as gone, and "Aqueça a 40 °C" as added.
- **What it did.** The step came back ordinary. It was tagged "No longer critical", with no warning, and the review said "Nobody loses their qualification". Once that was published and Ana had read it, the review of a change from 45 °C to 25 °C left her cleared, with no demonstration. The mark was lost in 4 of the 4,000 drawn pastes.

**2. Changing only the spacing around a hyphen suspends people.**
- **Input.** Paste the lines "Preparo da base", "1-Pese a glicerina", "2-Aqueça a 70 °C" and "3-Misture por 10 min", with the third critical. Publish that, and record Ana's demonstration. Then paste and publish the same document with "1 - Pese", "2 - Aqueça" and "3 - Misture".
- **Right answer.** Ana is still up to date. SPEC.md says that changing spacing never costs anyone a qualification. No number has changed, and neither README.md nor NOTES.md makes this an exception.
- **What it did.** Three steps showed as reworded, and Ana was suspended. Typing it has the same result, and so does "2- Aqueça", or changing "Etapa 2-4: use luvas" to "Etapa 2 - 4: use luvas".

### For the owner to decide
Each of these was seen. Most follow from a rule or a limit that README.md or NOTES.md states.

**Someone can be cleared who perhaps shouldn't be.**
- **A typed range with spaces is taken for a label.** "Etapa 2 - 4: use luvas" is published as "use luvas", with nothing struck out, and changing its 4 to 6 in a critical step asks nothing of anyone. The same goes for the 25 in "25 – ±2 °C".
- **Pasted speeds are taken for labels.** "600 RPM por 5 min" and "800 RPM por 10 min" lose their numbers, so a new speed is no change. The dialog does strike them out.
- **A quantity can pass for a reference.** When a step is put in front, a critical "Use na etapa 1 a 5 gotas" can become "2 a 5 gotas" without being shown.
- **A space can change a quantity for free,** as from "Use 2 500 g" to "Use 2500 g".
- **A reference that's left behind isn't a change.** A critical "Repita o passo 1" can come to name another step, and the crew only reads the step that was added. Correcting it in a later revision needs a demonstration.
- **The lesson's own person can come back after being unticked.** Tina chooses Bia on Ana's lesson. Ana is taken off the station, Tina unticks her, and Ana is put back, still unticked. Tina unticks Bia, ticks Caio and records, and both Ana and Caio are recorded. The form did say "I watched ana" again, and counted two.
- **Two people with one name can't be told apart in "Also watched",** so a trainer can record the wrong one.

**Someone can be stopped needlessly.**
- **Some renumbering suspends,** in a critical step: "B)" to "C)", "b." to "c.", and "Consulte passo 1" to "Consulte passo 2". SPEC.md says that renumbering never does.
- **A mistaken sign-off ahead can only be put right by revoking,** which takes today's qualification too. "Choose all" makes that mistake easy for a whole shift, and each of them then needs a new demonstration.
- **A demonstration of a replaced revision can suspend.** Ana knows revision 1, revision 2 has a critical change, and revision 3 undoes it. Recording her on revision 2 takes her from up to date to suspended.

**The records can mislead an auditor.**
- **Renaming someone changes the name on everything that they've signed.** An admin can do it to anyone, including themselves, and the records don't show the old name.

## 2027-01-08, a second review, of commit 828ce76
Two more bugs, one in pasting and one in the tables. The code hasn't changed since the review above, so its two are still there.

### What was tried
- **Accounts, on the built server:** odd and repeated addresses, the link of someone who is disabled, a demoted trainer, and ADMIN_EMAIL naming a disabled admin, an operator or someone invited.
- **In Chromium:** a tablet that passes from one person to the next, Back after signing out, being disabled or demoted with a screen open, printing, tables of more than one page, the spreadsheet in Portuguese, and a paste of 5,000 lines, which took 1 s.
- **In scenes:** unsaved typing that comes back after a colleague has published, now or for later, a draft that changes under "Discard", ticks after Back and after a revocation, and a screen that's left open with no network or no server.
- **On text:** 6,000 drawn edits of procedures with repeated steps and references, each both typed and pasted. Typed, every move past a critical step needed a demonstration.

### Bugs
**1. One paste of the right document can move the critical mark from a step that hasn't changed to its neighbor.**
- **Input.** Ana knows "Esvazie o tanque", "Enxágue com água", "Enxágue com água" and "Seque o tanque", of which only the third is critical. Paste those four lines, with the second changed to "Enxágue com água morna".
- **Right answer.** Step 3 is still critical, step 2 is an ordinary rewording, and Ana has it to read. That's what typing the same change gives. NOTES.md says that a step that's recognized keeps its mark, and that an ordinary change suspends nobody.
- **What it did.** Step 2 became critical, and step 3 ordinary, with no "No longer critical" on it. The review said that step 2 had moved and "was step 3", and publishing suspended Ana. After her demonstration, changing step 3 to "Enxágue com álcool" left her cleared.
- **The steps needn't be the same.** Publish "Pese a base", "Meça o pH", "Confira o valor do passo 1" and "Confira o valor do passo 2", with the third critical. Paste them with "Vista a touca" in front, both references kept right, and "duas vezes" added to the last. The mark went to the last step, Ana was suspended, and the review warned of a reference that was right. Typed, it only needs reading.

**2. The board and a station's crew can hide people, with no sign that there are more.**
- **Input.** A station has a crew of 26. On its Crew tab, set "Rows per page" to 10, and take one person off.
- **Right answer.** All 25 can still be reached, as they can after a reload.
- **What it did.** The count, the page buttons and "Rows per page" all went, and the table kept just 10 rows, as if that were the whole crew. The board does the same, with nobody touching it, when it has 26 people and an admin disables one.

### For the owner to decide
Each of these was seen. The first two follow from NOTES.md's rule that steps are matched by what they say.

**Someone can be cleared who perhaps shouldn't be.** In both cases the paste itself needs a demonstration, but nothing warns that the mark has gone, and the next change to that step suspends nobody.
- **A new step can take a reworded step's mark.** The critical step is "Adicione 20 g de conservante", and the pasted document has "Adicione 25 g de conservante" and then "Adicione 20 g de corante". The dye becomes critical and the preservative ordinary, so the trainer is only asked to tick the dye.
- **A critical step that's rewritten comes back ordinary,** as when "Mantenha o tanque em 75 °C" is pasted over "Aqueça a 70 °C".

**Someone can work from old steps.**
- **A replaced revision's own screen doesn't say that it's replaced.** With revision 3 current, revision 1's says only "Took effect on…", just as the current one's would. A lesson does warn.
- **"Print" on the History tab prints old steps under the current number.** In the sample, comparing the mixer's revisions 1 and 2 prints 70 °C under the heading "Revision 3", which has 78 °C. Only the "From" and "To" boxes say otherwise.

**Someone can be stopped needlessly.**
- **A reference to one of two identical steps can suspend, though it's kept right.** After two copies of "Misture por 10 min" comes the critical "Confira o valor do passo 2". Put a step in front, add "devagar" to the second copy, and change the 2 to 3. README.md names this limit.
- **A mistyped email address can't be put right once the person has a record.** The invitation can't be withdrawn, and nothing changes an address. Inviting the right one makes a second person with no training, who needs every demonstration again.

**The records can mislead an auditor.**
- **Two stations with one name can't be told apart** in the trainers' queue or in a person's record, which show no code. The spreadsheet has it.
- **The spreadsheet can't be downloaded while every station is retired,** since its button goes with the board.
