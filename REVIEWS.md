# Reviews

## 2027-01-09, at 02fa0a3
I tried the built page in Chromium. About 2,400 random studies, from sparse to nearly full and with the largest and smallest scales, all matched a separate exact model in the table, the verdicts and the explanation. The heaviest grids took under 0.2 seconds a change. I also tried forms open in two tabs, full storage, damaged files and storage, numbers typed in three languages, odd names, keys inside dialogs, double clicks, small windows and the exports.

### Bugs, worst first
**1. After one failed save, a tab can stop saving although there's room again, and its work is lost.**
- Input: open the first example, choose the Fine brush and click one cell (451 people). Open a second tab, B, and choose Fine there too. Fill the browser's storage, click a cell in A, and dismiss "Your changes couldn't be saved". Free the storage. Click a cell in B, which is saved (452). Then click four more cells in A, wait a minute and reload A. A page test shows it too, with `set_storage_full`.
- Right: A's later changes are saved, or else refused with a message. README.md says that the study is kept in the browser, and that a tab that missed another's change "refuses its own next one, says so, and catches up".
- Did: A showed 456 people, took every change and said nothing. None was saved, and it never showed B's work. After the reload it had B's 452, and A's work wasn't under Earlier studies. Without B's click, A's next change saves everything.

**2. With names in Hebrew or Arabic, the explanation reads backwards, and slopes are garbled.**
- Input: the first example, with groups 1 to 3 named קל, בינוני and קשה (easy, medium and hard). Download the PNG under Grouping.
- Right: read from left to right, the sentence is `Compared with “[easy]”, “[hard]” averages higher study hours (9.1 against 2.6) and lower grades`, and each name is followed by its slope. README.md says that the explanation's comparisons are true, and that a slope reads the same everywhere.
- Did: the PNG has `Compared with “[hard]“ ,”[easy]” averages higher study hours (9.1 against 2.6) and lower grades`, which says the opposite of the truth. The caption has `“(3.6+) ”[medium]“ ,(3.3+) ”[easy] and “(3.4+) ”[hard]`. Arabic names do the same, and with the Up measure named درجات, everyone's slope is drawn as `lower 2.8−) [grades] points per hour)`.

**3. Double-clicking an example paints on it, and can change its verdict.**
- Input: in a fresh window of 1366 by 768, open Examples and double-click "Does exercise raise cholesterol?". It's the same at 1400 by 1000 and 1920 by 1080.
- Right: the example as it comes, with 440 adults and, as its entry says, "Four age groups, all reversed". The user never aimed at the grid.
- Did: five people were sprayed where the menu had been. The page had 445 adults and "3 of the 4 groups run against the overall trend", and the coders' example had 605 applicants for 600. Undo takes them back, if the user notices.

**4. The form saves two groups whose names read the same.**
- Input: in the first example, name group 2 `Easy  course`, with two spaces. A no-break space between the words, or a zero-width space after them, as pasted text may have, does the same.
- Right: it's refused, as "Easy course" is. README.md said that the form never saves two groups with one name, and a reader can't tell these apart.
- Did: it was saved, and the caption reads `Yet the trend rises within “Easy course” (+3.3), “Easy course” (+3.6) and “Hard course” (+3.4)`. The table has two rows of that name too.

### Known gaps, for the owner to decide
README.md names each of these. I tried them, and they could hurt a user.
- **Looking at the oldest of ten earlier studies can lose it.** With a new study of your own open, choose the oldest, press Undo and reload. It's neither open nor listed, and nothing warned of that.
- **Work on a grid that has no people isn't kept.** Clear the grid, write a headline, paint a survey, choose an example and reload. The headline and the survey are gone.
- **A dismissed notice hides later failures.** With storage still full, I dismissed it and painted on. Nothing more was said, and a reload lost the painting.
- **With 0 decimals, the coders' figure announces a reversal from "+0" to "−0",** and says that reaching the missed "would make the survey's slope +0". This is the open question in README.md.
- **"One in four" can reach nobody.** With one person in each cell of the odd columns, it surveyed 0 of 72.
- **An axis's capital can change a unit.** "mm of rain" is drawn as "Mm of rain".
- **Long numbers on an axis can't be read.** With a step of 999,999.99, the stacked figure's are about 6 pixels in size.
