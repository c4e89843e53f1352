# Writing a procedure

This page is for engineers. The app goes by what each step says, so it has to tell a step's number from a quantity, and to recognize the steps in a document that you paste. Here is how it does that, and where it can be wrong. README.md introduces the app, and says what's proved.

## Critical marks
### In a paste
Pasting replaces the draft's steps. A pasted document has no marks, so each step takes the mark of the one that it's recognized as, in the draft or else in the current revision. Another step in the draft that's only like it doesn't count as the draft still having it. So pasting the right document after a wrong one brings the published marks back. Steps are look-alikes if they're the same, or differ only in a reference. Where those can be read as keeping their order, their marks keep that order.

The rule has limits:
- **If a copy is added or removed, the app can't know which.** It goes by the steps around it and by references. When those don't tell, as when two neighboring copies become one, it takes the critical copy to be the one that went. That suspends the crew and leaves the other ordinary. When a copy is added beside a critical step, either of the two may get the mark. A copy can also get the current revision's mark back, in place of the draft's. So check the marks.
- A critical step that's rewritten past recognition comes back ordinary. A new step can also take a reworded one's mark, as when "Adicione 20 g de conservante" becomes "Adicione 25 g de conservante" and "Adicione 20 g de corante". The review warns of both, within the limits below.
- Copies that really did change places leave their marks behind. That can also happen if one is moved past the other and reworded.
- A mark that you've only set or taken off in the draft is forgotten once a paste drops its step. After several wrong pastes, an ordinary step may come back critical.

### In the review
Text can't settle which step should have a mark. So whether a draft was typed or pasted, the review warns of these, beside its warnings about references:
- Each step that's no longer critical.
- Each added step that's ordinary, if the draft also removes or rewords a step that's critical in the current revision. The warning quotes those steps as they were.

Neither stops publishing, or changes a mark or a standing. There's no warning for a rewritten critical step that's taken for a rewording of an ordinary one, or for the copy that's left when a critical copy goes. The review shows the critical step as removed.

## Numbers in a procedure
Changing only labels, or references so that they name the same steps, asks nothing of anyone. Every other number is wording, so changing it is always shown, and in a critical step it needs a demonstration.

### Labels
A label comes at the start of a step, and is dropped. Only these are labels. A typed "3", "3.1" or "3-minute" could be a quantity, so changing it is a rewording.
- **Typed or pasted,** these are always labels, so they're the safest: "3.", "3)", "(3)", "b)", "3.1.", "3.1)", "Passo 3:" and the bullet "•". So are "3:" and "3.1 -" unless a digit comes next, and "Passo 3 -" unless it's part of a range with no spaces, such as "Passo 3-5".
- **A number and a dash,** typed or pasted, are a label however they're spaced if a sentence begins after them, as in "2-Aqueça" and "2 - Aqueça". Published revisions keep their text, and are compared by this rule.
- **An ordinal,** typed or pasted, is a label in the forms "1º)", "1º passo:" and "1ª etapa -", with either a colon or a dash. It may be written "1.º" or "1°". Any other, such as "1º enxágue:", is wording.
- **In pasted text,** labels also include two or more dotted numbers that begin sentences and run on without a gap, as 5.1, 5.2, 5.2.1 and 6.1 do. So is a lone "2.1" under the label "2.". Lines with no number may come between them, and remain steps. If every line begins a sentence with a bare number, such as the 10 in "10 Pese", and they count upward, they're labels even with gaps or without dots.
- **If a revision was published with a run of dotted numbers that has no gap,** typed or pasted, it keeps them, and dropping them later costs nothing. So paste the document again, since changing them by hand is a rewording. Any other number that a step was published with is wording, and stays when that step is pasted again unchanged.

The rule has limits:
- "a.", "A)", "iv)" and other bullets, such as "-", are wording.
- A sentence begins with a capital letter, and not with a common unit such as Kg, L or Litros. So "5.2 pH entre 5 e 6" keeps its number, and leaves a gap in the run. Write "5.2. pH entre 5 e 6".
- **A name such as "2-Propanol" loses its number at the start of a step,** even after another label, so changing it to "1-Propanol" isn't shown. Write "2-propanol" or "Junte o 2-Propanol".
- **Spacing still matters where no sentence follows a hyphen.** "3-minute" and "20-L" are wording, but "3 - minute" and "20 - L" begin with a label. "Etapa 2-4: use luvas" is wording too, but "Etapa 2 - 4: use luvas" loses all but "use luvas", and "25 – ±2 °C" loses its 25, so changing those numbers isn't shown. Respacing these is a rewording, so write them without spaces.
- A space before a group of three digits is only spacing, so changing "Use 2 500 g" to "Use 2500 g" isn't shown.
- A bare number stays in the wording if it's typed, or if it's pasted and fits neither case, such as the heading "5 Preparo" in a document with notes.
- A pasted quantity that looks like part of the numbering is dropped, as in "2.5 Tambores de base" after "2.4 Pese". No run begins at a number such as "0.75". Write "2,5" or "2.5 tambores". Lines that are all like "500 RPM" and "800 RPM" lose their numbers too, and one that's only "75." is dropped whole.

So before you accept a paste, the dialog lists every line that isn't blank, with whatever is dropped struck out. A line that's dropped whole isn't counted as a step. Each step that still begins with a digit is flagged, such as a table's "2" and "500 g", which become "2 500 g". A flag doesn't stop the paste. Spacing and invisible characters are tidied without being shown, and a label that you type into the editor is dropped without being struck out.

### References
A whole number is a reference if it comes straight after "passo", "etapa" or "step", and that word opens a sentence or a bracket, or follows one of these. What follows the number doesn't matter.

> o, os, a, as, do, dos, da, das, no, nos, na, nas, ao, aos, à, às, após, conforme, ver, veja, repita, repetir, repeat, see, from, to, in, of, at, before, after

After the plural, so is each number of one range or one list:
- A range is "1-3", "1–3", "1 a 3", "1 ao 3", "1 até 3" or "1 to 3".
- A list is "1, 2 e 3" or "1, 2 and 3", or the same with "ou" or "or". With only commas, its last number counts only if it ends the sentence or the bracket, because of "passos 1, 2, 3 vezes".

Two references also make a range in "do passo 1 ao passo 3", "da etapa 1 à etapa 3", "do passo 1 até o passo 3" and "from step 1 to step 3". Changing a range is renumbering only if both its ends have followed their steps, and no step that's in both revisions has entered or left it. A step that's added or removed inside it shows as that, and leaves the range unchanged. If an end's step is removed, any change to the range is a rewording. "Do passo 1 ao passo 3" is a range even in "Passe a base do passo 1 ao passo 3", so keeping it right is a rewording if a step has moved between those two.

The rule has limits:
- **Never put a quantity where a reference would go.** In "Use na etapa 1 a 5 gotas" the 1 is a reference, so changing it to 2 just as step 1 becomes step 2 isn't shown. "Use nesta etapa 1 a 5 gotas" is safe.
- After a full stop, "Passo" only opens a sentence if it has its capital. Nor does a reference follow an ordinal. So the 3 is a quantity in "na próx. etapa 3 gotas", "na 2a etapa 3 gotas" and "na 2ª. etapa 3 gotas".
- These are wording, so keeping them right is a rewording: "consulte passo 2", "Nota: passo 2", "o 2º passo", "o passo 5.1", the 3 in "do passo 1 ao 3" and the 5 in "os passos 1-3 e 5". Write "do passo 1 ao passo 3" and "os passos 1-3 e o passo 5". Nor are "1,5", "1/2" and "1 000" references to step 1.
- A reference means the number that the app shows, which counts every line that isn't blank, notes included. The editor's numbers are those that will be published. They may not be the numbers in your document.
- The app doesn't update references. One that you leave as it was isn't a change, even if its step has moved, so heed the review's warnings.
- A reference isn't followed to a step that shows as removed and added, and such a step doesn't count as entering or leaving a range. Which step became which is a guess, so among many look-alike steps a reference that's right may still show as a change. The review shows that before you publish.

### Warnings in the review
Ahead of the steps and the button that publishes, the review warns of two kinds of reference, in any step, critical or not and reworded or not. Each number of a list counts, and each end of a range.
- **A reference that's left behind** has the number that it has in the current revision, though that step now has another or is removed. The warning says what it named, where that has gone, and what it names now. That holds even if the step's other references were corrected. When a step is put in front and "passos 1 e 3" becomes "passos 2 e 3", the review warns of the 3. So it also warns of the 1 when "passos 1-3" becomes "passos 1-4" to take in that new step.
- **A reference to a number that no step has,** even in a first revision.

A warning doesn't stop publishing, rewrites nothing, and changes nobody's standing. There's none for these:
- A number that's wording by the rules above, such as the 2 in "consulte passo 2" or the 3 in "do passo 1 ao 3", or one that's too long for a 64-bit integer.
- A number that's new to a step's references, so long as some step has it.
- A reference to a step that's only reworded.
- A step that enters or leaves a range whose ends keep their numbers.
- A reference that an earlier revision left behind, since a draft is only checked against the current one. Correcting it later is a rewording, which in a critical step suspends whoever has learned that revision.
- A reference in a step that shows as removed and added, if you also changed its other references.
- A reference that reads as a look-alike step's correction. If you remove "Ver passo 1" and keep "Ver passo 2" just as step 1 becomes step 2, the app can't tell which one you kept.
