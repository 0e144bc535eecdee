# Reviews

## 2027-01-09, at 02fa0a3
I tried the built page in Chromium. About 2,400 random studies, from sparse to nearly full and with the largest and smallest scales, all matched a separate exact model in the table, the verdicts and the explanation. The heaviest grids took under 0.2 seconds a change. I also tried forms open in two tabs, full storage, damaged files and storage, numbers typed in three languages, odd names, keys inside dialogs, double clicks, small windows and the exports.

### Bugs, worst first
**1. After one failed save, a tab can stop saving although there's room again, and its work is lost.**
- Input: open the first example, choose the Fine brush and click one cell (451 people). Open a second tab, B, and choose Fine there too. Fill the browser's storage, click a cell in A, and dismiss "Your changes couldn't be saved". Free the storage. Click a cell in B, which is saved (452). Then click four more cells in A, wait a minute and reload A. A page test shows it too, with `set_storage_full`.
- Right: A's later changes are saved, or else refused with a message. README.md says that the study is kept in the browser, and that a tab that missed another's change "refuses its own next one, says so, and catches up".
- Did: A showed 456 people, took every change and said nothing. None was saved, and it never showed B's work. After the reload it had B's 452, and A's work wasn't under Earlier studies. Without B's click, A's next change saves everything.

**2. With names in Hebrew or Arabic, the explanation reads backwards, and slopes are garbled.**
- Input: the first example, with groups 1 to 3 named קל, בינוני and קשה (easy, medium and hard). Download the PNG under Grouping.
- Right: read from left to right, the sentence is `Compared with “[easy]”, “[hard]” averages higher study hours (9.1 against 2.6) and lower grades`, and each name is followed by its slope. README.md says that the explanation's comparisons are true, and that a slope reads the same everywhere.
- Did: the PNG has `Compared with “[hard]“ ,”[easy]” averages higher study hours (9.1 against 2.6) and lower grades`, which says the opposite of the truth. The caption has `“(3.6+) ”[medium]“ ,(3.3+) ”[easy] and “(3.4+) ”[hard]`. Arabic names do the same, and with the Up measure named درجات, everyone's slope is drawn as `lower 2.8−) [grades] points per hour)`.

**3. Double-clicking an example paints on it, and can change its verdict.**
- Input: in a fresh window of 1366 by 768, open Examples and double-click "Does exercise raise cholesterol?". It's the same at 1400 by 1000 and 1920 by 1080.
- Right: the example as it comes, with 440 adults and, as its entry says, "Four age groups, all reversed". The user never aimed at the grid.
- Did: five people were sprayed where the menu had been. The page had 445 adults and "3 of the 4 groups run against the overall trend", and the coders' example had 605 applicants for 600. Undo takes them back, if the user notices.

**4. The form saves two groups whose names read the same.**
- Input: in the first example, name group 2 `Easy  course`, with two spaces. A no-break space between the words, or a zero-width space after them, as pasted text may have, does the same.
- Right: it's refused, as "Easy course" is. README.md said that the form never saves two groups with one name, and a reader can't tell these apart.
- Did: it was saved, and the caption reads `Yet the trend rises within “Easy course” (+3.3), “Easy course” (+3.6) and “Hard course” (+3.4)`. The table has two rows of that name too.

### Known gaps, for the owner to decide
README.md names each of these. I tried them, and they could hurt a user.
- **Looking at the oldest of ten earlier studies can lose it.** With a new study of your own open, choose the oldest, press Undo and reload. It's neither open nor listed, and nothing warned of that.
- **Work on a grid that has no people isn't kept.** Clear the grid, write a headline, paint a survey, choose an example and reload. The headline and the survey are gone.
- **A dismissed notice hides later failures.** With storage still full, I dismissed it and painted on. Nothing more was said, and a reload lost the painting.
- **With 0 decimals, the coders' figure announces a reversal from "+0" to "−0",** and says that reaching the missed "would make the survey's slope +0". This is the open question in README.md.
- **"One in four" can reach nobody.** With one person in each cell of the odd columns, it surveyed 0 of 72.
- **An axis's capital can change a unit.** "mm of rain" is drawn as "Mm of rain".
- **Long numbers on an axis can't be read.** With a step of 999,999.99, the stacked figure's are about 6 pixels in size.

## 2027-01-09, a second look, at 2510b83
I tried the built page in Chromium, where the review above hadn't looked. Its four bugs aren't repeated here, and the code hasn't changed since. Cells are (column, row), counted from 1 at the bottom left.

In 400 random studies, the counts and slopes in 385 lists of cells matched a separate exact model, and some 5,500 lines on the grid and in the figure lay on their trends. I also tried full storage under Earlier studies, blocked storage, Back, a form left by a reload, control characters in the SVG, files in other encodings, two mouse buttons at once, opening a file in mid-stroke, painting on a scrolled page at six window sizes, taps on a slow phone, dark mode and high contrast. I found no wrong count, slope or verdict.

### Bugs, worst first
**1. After one study couldn't be kept, a tab can refuse to keep any more, although there's room again.**
- Input: in a fresh browser, with Earlier studies empty, choose the Fine brush and click one cell (451 people). Open a second tab, B, and choose Fine there too. Fill the browser's storage to its last character. In A, choose the first example, and the page rightly says that the study couldn't be kept. Free the storage. In B, click twice and choose the first example, which keeps a study of 452. In A, click three times and choose the first example.
- Right: both tabs list the studies of 453 and 452. README.md says that all tabs share the newest ten, and that a study goes unkept if the browser has no room. It had some 5 MB.
- Did: A's list still said "None yet", and A said again that the study couldn't be kept, as it did for each one that I replaced after that. After a reload only B's 452 was listed, and the 453 was gone.
- It's rare, and the page does warn. It didn't happen with 100 characters to spare, with an entry in the list already, or without B. It resembles bug 1 above, but here the open study goes on saving, and it's the list that's stuck.

**2. In a dark high-contrast theme, the grid's axes lose their names.**
- Input: open the page with forced colors and a dark scheme, as Windows' contrast themes give. I used Chromium's emulation of `forced-colors: active` and `prefers-color-scheme: dark`.
- Right: the axes can be read. README.md says that the page stays light in dark mode, and whoever asks for high contrast needs it most.
- Did: the grid's background was black, and "Study hours" and "Grades" stayed #1f1d2b, a contrast of about 1.3 to 1. The ruling vanished wherever no survey was painted. The hollow marks of those missed became bright white ones, which look solid, though the line under the grid says that solid marks were surveyed.

### Known gaps, for the owner to decide
Both follow rules in README.md. I tried them, and they could mislead a reader.
- **A survey that was biased on purpose can be published as "down to chance".** Open "Can you flip this one?", choose None of them and the Broad brush, and click (9, 1) and (4, 9). The figure shows two large holes in the survey, and slopes of −0.28 and +0.0093. Its caption ends "the difference is down to chance", and it has no explanation. Yet the exact shares give −0.0014, so the painting made 96% of that difference, and rounding only tipped the sign. By my model, 53 of the 186 pairs of such clicks that flip this example are called chance. The wording is what an earlier ticket asked for, with an even survey in mind.
- **A tag can hide most of the very people that the explanation is about.** With the first example's scales, put 5 surveyed people in each of (2, 6) and (8, 5), and 20 missed in (11, 7). In the stacked PNG under Selection, the "Everyone" tag covers all but about five of the 20, on both charts, and over half of their cell's outline. The text says "Each mark is one person", and points to "the 20 students missed in the outlined cell". README.md allows a tag to cover "some people's marks", and doesn't mention outlines.
