# Who Got Counted
This web page shows how a true statistic can mislead. It's for fact-checkers, and for anyone else who has to explain that to readers.

You spray made-up people from up to four groups onto a grid of two measures, such as study hours and grades. Then you paint which cells a survey reaches. The page compares the trends for everyone, for each group and for those surveyed. When grouping or selection reverses the trend, it says so, marks the cells most responsible, and makes a pair of charts with a plain caption for you to publish.

## Make a figure
You need Stet, whose pages are experimental, and Node 22.15 or later. The page needs no server of its own, and has only been tried in Chromium.

1. Run this in the project's folder, and open http://127.0.0.1:8080.

       stet run --watch

2. Open **Examples**, and choose **Can you flip this one?** It has 480 teenagers and a fair survey, and the page says "No group reverses the trend".
3. Choose **None of them** and the **Broad** brush. You're now painting who the survey misses, so the **Selection** tab opens.
4. Click the 9th cell of the bottom row. The line under the grid calls it "Screen hours 4 to 4.5, sleep hours 5 to 5.5".
5. Click the 4th cell of the 4th row from the top, which is "Screen hours 1.5 to 2, sleep hours 9 to 9.5".
6. Under **Show your readers**, choose **Download PNG**. In a window that's at least 600 pixels wide, you get who-got-counted-selection.png.

The picture has a chart of everyone beside a chart of those surveyed. Its headline is "The survey gets the trend backwards", and this is its caption.

> Among all 480 teenagers, those with higher screen hours tend to have lower sleep hours (−0.28 hours per screen hour). The survey reached 173 of them and missed 307. Yet among the surveyed, those with higher screen hours tend to have very slightly higher sleep hours (+0.0093 hours per screen hour). Both are true. The difference is who got counted.

To make a study of your own, choose **Clear grid** and fill in **Names and scales**. Choose a group and drag to spray it, and then choose a share and drag to paint the survey. The arrow keys and Enter paint too, and **How it works** lists the other keys. Point at a cell to count its people, or with a finger, choose **Just look** first. **Your words** adds your own headline, and you can also download an SVG or copy the caption.

## What is proved, and what is only tested
What's marked **Proved** holds for every grid. What's marked *Only tested* has been tried on examples or on generated studies. The proofs stop at the numbers, words and shapes that the page works out, so how those look on the screen or in an export is always only tested. The code that writes and draws them isn't proved free of panics, so its proofs say what it gives whenever it gives an answer.

### Counts
- **Proved:** Surveyed and missed people add up exactly to the population in every cell, and so do each group's, and the totals. In each cell, the number surveyed is less than one person away from the painted share. Four cells side by side in a row, with the same people and share, have exactly that share between them.

### Trends
A trend is a least-squares line, with each person at the middle of their cell. The page doesn't test for significance.
- **Proved:** There's a trend just when the people are in at least two columns, and its slope is exact. It counts as faint just when its correlation is under 0.1. The sums can't overflow, here or in the tests for chance and the search for cells.
- **Proved:** The figure has just as many lines as there are trends to compare, counting everyone's twice, since it's on both charts. Each row of the table has its own people's name, count and slope, and says "No trend" just when there's none.
- *Only tested:* The grid that you paint on is given the right trends to draw. Lines, marks and axes lie where they should, the table's arrows point the right way, and the caption says "very slightly" of a faint trend.

### Reversals
A group or a survey is reversed when its slope is below zero and everyone's is above, or the other way around. So a flat trend reverses nothing.
- **Proved:** The verdict is "Nothing to compare" just when there's no overall trend, or no group has one (under Selection, the survey has none). Otherwise it's "Reversed" when the survey, or every group that has people, is reversed. It's "Partly reversed" when only some groups are, and "No reversal" when none is. A survey that misses nobody is never accused.
- **Proved:** Just when there's a reversal, the headline ends in "against the overall trend" or "backwards", and a sentence of the caption begins with "Yet". One begins with "Both are true" just when the verdict is "Reversed". A row of the table is marked "reversed" just when it is, apart from the row for those missed, which never is.
- *Only tested:* The rest of the caption is right, including which way it says that each trend goes, and where it puts each slope and count.

### Chance
A share that isn't whole is rounded up or down by where the cell is, and with few people that alone can reverse a survey. The *exact shares* have no rounding, and count fractions of people.
- **Proved:** A survey's reversal is put down to chance just when the exact shares wouldn't give one, and their slope is at least as close to everyone's as to the survey's. The slopes are compared exactly, and not as they're written.
- **Proved:** Just then does the headline begin "By chance", and the caption say "Both are true, but the difference is down to chance." It says "The difference is who got counted" of every other reversed survey, and of nothing else. Either way, the verdict and the blamed cells are those of the people who were reached, as are the table's counts and slopes.
- **Proved:** Chance is never blamed when the painted shares made more than half of the gap between everyone's slope and the survey's. A survey that has the same share wherever there are people is never called biased.

### The cells most responsible
To correct a cell is to survey everyone in it, or under Grouping to leave its people out.
- **Proved:** Cells are blamed just when there's a reversal, and correcting those cells alone ends it. There would still be a reversal without any one of them, or if the list stopped early. If any one cell would end it, just one is blamed.
- **Proved:** No cell is blamed twice. Each has its true count of people (under Selection, of those missed), which is never zero. The search always ends, and never panics.
- *Only tested:* Each step of the search takes the cell that brings the slopes closest, and cells that turn out not to be needed are then put back. The page lists the first five, each with the right slope, and shows all five columns in windows as narrow as 320 pixels.

### The explanation
The figure and the copied caption may explain a reversal by comparing averages. That isn't repeated beside the grid.
- **Proved:** Under Grouping, there's an explanation just when some group is reversed and none goes everyone's way. It compares two groups that have people. The one that's named second is further across on average, and is higher if everyone's trend rises, and lower if it falls.
- **Proved:** Under Selection, there's one just when the survey is reversed and not by chance. It compares those missed with those surveyed, and is about the cells that the page blames.
- **Proved:** Its "higher", "lower" and "the same" are true of the exact averages. Those are rounded to the nearest, with halves away from zero, and get more decimals if unequal ones would look equal. So the rounded numbers are in the same order, and none is "−0.0".
- *Only tested:* The two groups are the pair that pulls hardest in everyone's direction, and their averages are marked. A pair's pull is both sizes, times the gap between their averages across, times the gap up. A tie goes to the pair whose first group is earlier, and then to the one whose second is.
- *Only tested:* Under Selection, every blamed cell is outlined, and the explanation gives the survey's slope if everyone in them were reached, even if that's 0.
- *Only tested:* An average is in the measure's units, with people at their cells' middles. It starts with one more decimal than the measure's step needs, and its digits are written correctly and in the right place.

### Decimals in slopes
**Names and scales** offers Automatic, 0, 1, 2 or 3. The examples use Automatic.
- **Proved:** A flat slope is written "0", and any other has its true sign. Everything else that's proved here holds whichever you choose.
- **Proved:** With a number, a slope is rounded to that many decimals from its exact value in the measures' units, with halves away from zero. Trailing zeros stay, and 0 decimals means no point. A slope that would show only zeros gets the fewest further decimals at which it doesn't. So with 0 decimals, +0.381 is "+0.4" and +0.041 is "+0.04".
- *Only tested:* Automatic writes a slope of about 10 or more as a whole number, and a smaller one with two significant digits, so only a flat one reads as zero.
- *Only tested:* The digits are written correctly, with commas between thousands. A slope reads the same in the caption, both tables, the explanation and every export. The choice changes no average, number on an axis, count, verdict, line or blamed cell.

### Earlier studies
- **Proved:** A study that's kept goes first in the list, and is listed once. The list holds ten at most. Each of the others falls by one place at most, and not at all if that study was above it already, so it takes ten others to push one off.
- *Only tested:* The open study is kept when an example, a file, **Clear grid** or an earlier study replaces it, unless it's an untouched example or nobody is on its grid. An example with your words or your choice of decimals is your own study. The browser stores one list for all tabs, which has the newest first and shows your headlines.
- *Only tested:* If the browser has no room, the study is replaced all the same, and the page says that it couldn't be kept.

### Names
- **Proved:** The form never saves two groups with one name, or a group named Everyone, Surveyed or Missed, whatever their capitals and outer spaces. No other name counts as taken.
- **Proved:** A name that all runs left to right is shown just as it's saved. What's proved of a name in a sentence covers only those names.
- *Only tested:* An older study that has a taken name still opens, but its form can't be saved until that's changed. A measure's name gets a capital on its axis, unless its first word has one of its own or begins with a Greek letter, as "pH" and "µg" do.
- *Only tested:* A name reads in the direction of its first letter, and the text around it stays in its left-to-right order, on the page and in every export, even where a line breaks inside the name. For that, a name that has anything right-to-left in it, even just Arabic digits, is shown between Unicode's invisible isolate marks, with a space for any tab or line break. No marks are added to other names, or to what's saved. These tests use a model of Unicode's rules, and don't measure the order in a browser.

### The figure
- **Proved:** The layout doesn't change the page's headline, caption or explanation, and your words don't change its headline or caption.
- *Only tested:* Your words leave the explanation alone too. Both layouts draw the same people, lines and sentences, and their text is neither cut off nor overlapping, as Chromium measures it. The tags leave over half of each line showing.
- *Only tested:* The exports match the preview. The tests decode the PNG and look for its marks, its lines, ink where each label belongs and blank margins, but don't read its letters.

## The other rules
None of these is proved.

### Painting
- The grid is 12 by 12, and a cell holds up to 25 people from each group.
- The **Grouping** and **Selection** tabs each have a verdict. The open one decides which lines are drawn, which cells are blamed and what's exported.
- Undo goes back 200 changes, until the page is reloaded or another tab changes the study.
- A double click that begins in a menu, a dialog or a notice doesn't paint on the grid that was beneath, whatever the tool.
- The page stays light in dark mode, to match the figure that it exports.

### Saving
- The study is kept in the browser, and can be saved to a file. Its names, scales, decimals and your words belong to it, so **Clear grid** keeps them.
- One tab never overwrites another's work unseen. A tab that slept through another's change refuses its own next one, says so, and catches up.
- If a change can't be saved, the page says so and goes on, and the next change that finds room saves everything. If another tab has saved meanwhile, that change is refused instead, and the tab catches up. Its unsaved study is then treated like any that's replaced.
- A study from a file or from the browser is checked each time that it's read. It's refused unless it has 144 cells, counts from 0 to 25, and valid names, scales, decimals and words. The forms check those in the same way.
- A study from before there were words or a choice of decimals opens with no words, and with Automatic.
- If the saved study can't be read, the page opens on the first example, says so, and offers the text as a download. The notice outlasts painting and reloads, until it's dismissed. A list of earlier studies that can't be read gets one too.

### What's in the figure
- The preview, the PNG and the SVG are one picture. From the top, it has your headline, the claim, the page's own headline, the charts, the caption, the explanation, a notice that the data is made up, and your credit. **Copy caption** has the same words in the same order, with a shorter notice.
- The second chart shows everyone's trend too, fainter. Under Selection, its key has a shade for each share that's painted anywhere, apart from none.
- The charts are side by side, or stacked with everyone's on top. The page starts stacked in a window under 600 pixels wide. The choice isn't saved, and isn't a step of Undo. A stacked file's name ends in "-stacked".
- Shown 360 pixels wide, the stacked caption and explanation are at least 13 pixels in size. Other text is at least 9, apart from long names and numbers that shrink to fit.
- An axis's numbers are shortened, as in 50k and 1.25M, only if they're all whole thousands and one is 100,000 or more in size. They all have one size, at which the widest fits. Numbers elsewhere are written in full.

### Your words
- You can add a headline of up to 90 characters, the claim being checked (200) and a credit (80). A character is a Unicode code point, as in a name. Outer spaces are trimmed, and don't count.
- Saving them is one step of Undo. The examples have none.
- The claim is shown in quotation marks, unless it both begins and ends with a double one already. Any of " “ ” „ counts at either end, and they needn't be a pair. What you typed is kept as it is.
- Blank lines take no room, and long ones wrap, even within a word. The page's headline is smaller when you have one.

## Limits
**The numbers**
- The errors in rounding shares can pile up. "One in four" never reaches someone who's alone in the first, third or any other odd column.
- "Most responsible" needn't mean the fewest cells. The first example blames 30, where another choice needs 24. The search favors the cells of a small, steep group, and may end a reversal by leaving that group without a trend.
- Automatic may round an exact half either way, so a slope of 1.15 is "+1.1" and one of 1.25 is "+1.3".

**Your work**
- A file of over 1,000,000 bytes is refused, even if it holds a sound study.
- If a tab catches up and there's no room to keep its unsaved study, that study is lost, and the page says so. Undo doesn't bring it back, since that would overwrite the other tab's work.
- Once the notice that a change couldn't be saved is dismissed, it isn't repeated while saving goes on failing.
- Your words and a painted survey are lost if you replace a study that has nobody on its grid, unless you undo that.
- Choosing the oldest of ten earlier studies pushes it off the list, if the study that it replaces is new there. It's listed again when it's next replaced, but not if you leave it by Undo and then reload.
- A browser has no lock on its storage, so if two tabs replace a study within a few milliseconds, one entry of **Earlier studies** may be lost.
- Two taps count as a double tap only if they're within half a second and 24 pixels.

**Names and text**
- Two names that differ only in their inner spaces, or by an invisible character, are both saved, though they read the same.
- The capital on an axis can change a unit, so "mm of rain" becomes "Mm of rain".
- Your headline, claim and credit get no direction marks, so their lines are laid out from left to right in any script. A program that doesn't know Unicode's isolates may still garble a copied caption or an SVG.
- An exported file can't measure its reader's fonts, so lines wrap by a generous estimate. They end early in a narrow font, and in scripts such as Arabic and Thai. A line that's full of a rare and very wide sign could still run over, and so could a tag whose name is mostly wide letters that aren't ASCII.

**The picture**
- A tag may cover the end of a line, and some people's marks. It can hide most of an outlined cell's people, and half of its outline.
- In a dark high-contrast theme, the axes' names and some of the ruling vanish, and hollow marks look solid.
- Long numbers on an axis, such as 1,000,500, shrink and can be hard to read. So does 12.125M, though only by a quarter.
- A name of some 28 letters as wide as W shrinks in the key, and in its tag if the charts are stacked.
- In the list of cells, a word or a number that doesn't fit its column is broken across lines. In the table of trends, a long slope squeezes the names instead, which shows on a phone.

## The code
    stet test       # runs the tests, and needs Chromium
    stet prove      # proves the claims
    stet release    # writes the site to site/dist

The code is in site/src. Each claim is beside the code that it's about, and each file's tests are in a .tests file of the same name. The files whose names end in "helpers.tests" have what the tests share.

| Part | Files |
|-|-|
| A study | grid, brush, study, names, words, typed_labels, examples |
| The rules | trend, comparison, chance, culprits, reasons, earlier |
| Sentences | caption, caption_chance, explanation, story, table_rows, right_to_left |
| Numbers as text | decimals, averages, formatting |
| Pictures, as plain data | shapes, widths, frame, marks, lines, paragraphs, layout, figure_key, figure |
| Files to download or open | svg_file, png_file, study_file |
| What the browser keeps | shared_slot, saving, earlier_list |
| The rest of the page's state | editor, history, painting, stroke, viewing, commands, double_clicks |
| The views | app, and the rest |

The page uses Stet's look, data table, undo, tabs, menus, dialog, toasts, tooltips, shortcuts, file button and icons. This copy of Stet has no part for charts, so they're drawn here. Its `unicode/wrapping` doesn't break within a word, so the figure's text is wrapped here too. The decimals are chosen in a plain `<select>`, since `menus.Select` is for options that need markup.
