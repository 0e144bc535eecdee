# Who Got Counted
A web page, with no server, that shows how a true statistic can mislead. You spray made-up people from up to four groups onto a grid of two measures, and paint which cells a survey reaches. The page compares the trends for everyone, for each group and for those surveyed. When grouping or selection reverses the trend, it says so, marks the cells most responsible, and makes a pair of charts with a plain caption.

It's written in Stet, whose pages are experimental. It has only been tried in Chromium.

    stet run --watch    # serves it at http://127.0.0.1:8080
    stet test           # needs Node 22.15 or later, and Chromium
    stet prove
    stet release        # writes the site to site/dist

## Using it
- Start from one of the **Examples**, or **Clear grid**. **Names and scales** makes the study your own.
- Choose a group and drag on the grid to spray it. Choose a share, from all to none, and drag to paint the survey. The arrow keys and Enter paint too, and **How it works** lists the other keys.
- A double click that begins in a menu, a dialog or a notice doesn't paint on the grid that was beneath, whatever the tool. Two taps count as a double click if they're within half a second and 24 pixels.
- Point at a cell to count its people. With a finger, choose **Just look** first.
- The **Grouping** and **Selection** tabs each have a verdict. The open one decides which lines are drawn, which cells are blamed and what's exported.
- Under **Show your readers**, download the figure as a PNG or an SVG, or copy its caption. Each says that the data is made up. [The figure](#the-figure) has its rules.
- The study is kept in the browser, and can be saved to a file. Undo goes back 200 changes, until the page is reloaded or another tab changes the study. A tab that slept through such a change refuses its own next one, says so, and catches up.
- If a change can't be saved, the page says so and goes on, and the next change that finds room saves everything. If another tab has saved meanwhile, that next change is refused instead, and the tab catches up. Its unsaved study is then treated like any that's replaced.
- When an example, a file, **Clear grid** or an earlier study replaces the open one, that goes to the top of **Earlier studies**, unless nobody is on its grid or it's an untouched example. All tabs share the newest ten. If the browser has no room, the study is replaced all the same, and the page says that it couldn't be kept.
- An earlier study that's chosen may drop off the list. That happens when it's the oldest of ten, and the study that it replaces is new to the list. It's listed again when it's next replaced.
- If the saved study can't be read, the page opens on the first example, says so, and offers the text as a download. The notice outlasts painting and reloads, until it's dismissed. A list of earlier studies that can't be read gets one too.

## Decimals in slopes
**Names and scales** offers Automatic, 0, 1, 2 or 3. Automatic writes a slope of about 10 or more as a whole number, and a smaller one with two significant digits.
- With a number, each slope is rounded to that many decimals from its exact value in the measures' units. Halves go away from zero, trailing zeros stay, thousands keep their commas, and 0 decimals means no point. A flat trend is still "0", and a missing one "No trend".
- Only a flat slope reads as zero. Where your decimals would show only zeros, that slope alone gets the fewest further decimals at which it doesn't round to zero. With 0 decimals, +0.381 is "+0.4" and +0.041 is "+0.04".
- A slope reads the same in the caption, both tables, the explanation, the copied caption, the preview, the PNG and the SVG. The choice changes no average, number on an axis, count, verdict, line or blamed cell.
- It belongs to the study, like the other names and scales, so **Clear grid** keeps it. Examples use Automatic, and one with another choice is your own study.
- A study that was saved before there was a choice opens with Automatic. A file with a choice that isn't offered is refused.

## Names that run from right to left
A name from **Names and scales** reads in its own direction, which is that of its first letter. The words, numbers and punctuation around it stay in their left-to-right order. That goes for the page, both layouts, the PNG, the SVG and the copied caption, also where a line breaks inside a name.
- A name that has anything right-to-left in it, even just Arabic digits, is shown between Unicode's invisible isolate marks. A tab or a line break in such a name is shown as a space.
- No marks are added to any other name, or to what's saved.

## The figure
The preview, the PNG and the SVG are one picture. From the top, it has your headline, the claim, the page's own headline, the charts, the caption, the explanation, the made-up data notice and your credit. **Copy caption** has the same order. The second chart shows everyone's trend too, fainter, and the selection key has a shade for each share that's painted anywhere, apart from none.

**An explanation appears in just two cases.**
- Under Grouping, some group is reversed, and no group's trend goes everyone's way. It compares the pair of groups that pulls hardest in everyone's direction, and marks their averages. A pair's pull is both sizes, times the gap between their averages across, times the gap up. A tie goes to the pair whose first group is earlier, and then to the one whose second is. The group that's lower across is named first.
- Under Selection, the survey is reversed, and not by chance. It compares those missed with those surveyed, outlines every blamed cell, and gives the survey's slope if everyone in those cells were reached.
- Averages put people at their cells' middles. They have one more decimal than the measure's step needs, with halves rounded away from zero, and are never "−0.0". If unequal ones would look equal, both get more decimals until they differ. "Higher", "lower" and "the same" agree with both the exact averages and the printed ones.

**Your words** are three optional lines: a headline of up to 90 characters, the claim being checked (200) and a credit (80).
- Outer spaces are trimmed, and don't count. A character is a Unicode code point, as in a name. The form refuses a longer line, and a file that has one is refused too.
- The claim is put in quotation marks, unless it both begins and ends with a double one already. Any of " “ ” „ counts at either end, and they needn't be a pair. What you typed is kept as it is.
- Blank lines take no room, and long ones wrap, even within a word. The page's headline is smaller when you have one.
- They belong to the study, and saving them is one step of Undo. **Clear grid** keeps them, and **Earlier studies** shows the headline. Examples have none, and an example with your words is your own study. A study that was saved before there were words opens as it was, with none.

**It's side by side or stacked,** with everyone's chart on top. Whatever you write, both layouts have the same people, lines and sentences.
- The page starts stacked in a window under 600 pixels wide. The choice isn't saved, and isn't a step of Undo. A stacked file's name ends in "-stacked".
- Shown 360 pixels wide, the stacked caption and explanation are at least 13 pixels in size, and other text at least 9, apart from long names and numbers that shrink to fit.

## The rules, and what's proved
These rules are proved for every grid, except where they say otherwise. They share two gaps.
- The proofs stop at the numbers, words and shapes that the page works out. How those look on the screen or in an export is only tested.
- In the caption and the explanation, only the words and names that are mentioned below are proved, and a name only if it all runs left to right. The rest is only tested. That includes which way the caption says each trend goes, and that each slope, average and count is put in the right place.

**Surveyed and missed people add up exactly** to the population in every cell, and so do each group's, and the totals. In each cell, the number surveyed is less than one person away from the share that was painted. Four cells side by side in a row, with the same people and share, have exactly that share between them. (grid.stet)

**With too little variation, no trend is drawn.**
- There's a trend just when the people are in at least two columns. Its slope is the exact least-squares one. (trend.stet, comparison.stet)
- The figure has just as many lines as there are trends to compare, counting everyone's twice, since it's on both charts. The grid that you paint on draws its lines in the same way, but that it's given the right trends is only tested. (lines.stet, figure.stet)
- A row of the table says "No trend" just when there's none. (table_rows.stet)

**A reversal is announced just when the slopes have opposite signs:** everyone's is above zero and a group's or the survey's is below, or the other way around.
- The verdict is "Nothing to compare" just when there's no overall trend, or no group has one (for selection, the survey has none). Otherwise it's "Reversed" when the survey, or every group that has people, is reversed, "Partly reversed" when only some groups are, and "No reversal" when none is. A survey that misses nobody is never accused. (comparison.stet)
- The headline ends in "against the overall trend" or "backwards", and a sentence of the caption begins with "Yet", just when there's a reversal. One begins with "Both are true" just when the verdict is "Reversed". (caption.stet)
- A row of the table is marked "reversed" just when its slope is opposite to everyone's, apart from the row for those missed, which never is. Each row has its own people's name, count and sign. The arrow is only tested. (table_rows.stet)
- A slope is written with its true sign. A trend counts as faint just when its correlation is under 0.1. That the caption then calls it very slight is only tested. (wording.stet, trend.stet)

**With decimals chosen, a slope is rounded from its exact value** in the measures' units, to the nearest, with halves away from zero. (wording.stet, decimals.stet, table_rows.stet)
- A flat slope is written "0". Any other has its true sign and a digit that isn't 0. It has the chosen number of decimals, or if it would round to zero there, the fewest more at which it doesn't. The rest of the writing of its digits and commas is only tested, and so is that no slope reads as zero under Automatic.
- Each row of the table of trends has its own people's slope, written in this way. That the caption, the list of cells, the explanation and the exports agree with the table is only tested.
- The rules here on verdicts, counts, the number of lines and blamed cells hold whichever decimals you choose. That the lines stay where they were is only tested.

**A survey's reversal is put down to chance just when the exact shares wouldn't give one, and their slope is at least as close to everyone's as to the survey's.** The exact shares count each cell for just its painted share, with fractions of people. The slopes are compared exactly, and not as they're written. (comparison.stet, caption.stet)
- Just then does the headline begin "By chance", and the caption say "Both are true, but the difference is down to chance." It says "The difference is who got counted" of every other reversed survey, and of nothing else.
- It's never put down to chance when the painted shares made more than half of the gap between everyone's slope and the survey's.
- A survey that has the same share wherever there are people is never called biased.

**Cells are blamed just when there's a reversal,** and correcting those cells alone ends it. To correct a cell is to survey everyone in it, or under Grouping to leave its people out. (culprits.stet)
- Each one is needed: without it, or if the list stopped early, there would still be a reversal. If any one cell would end it, just one is blamed.
- No cell is blamed twice. Each has its true count of people (under Selection, of those missed), which is never zero. The page lists only the first five.
- The search always ends, and never panics. That it picks the cells that matter most is only tested.

**An explanation appears in just its two cases, and its "higher", "lower" and "the same" are true** of the exact averages. (reasons.stet, explanation.stet, averages.stet, figure.stet)
- Under Grouping, there's one just when some group is reversed and none goes everyone's way. Under Selection, there's one just when the survey is reversed and not by chance, and it's about the cells that the page blames.
- The two groups that it compares both have people. The one that's named second is further across on average, and is higher if everyone's trend rises, and lower if it falls. That they're the pair that pulls hardest, and the ties, are only tested.
- Two averages are rounded to the nearest, with halves away from zero. The rounded numbers are in the same order as the exact ones, and are equal only if those are. A number has a minus sign only if it's below zero once it's rounded.
- An average's value in the measure's units, how many decimals it gets, the writing of its digits, and the sentence on reaching those missed are only tested.

**The layout doesn't change the page's headline, caption or explanation, and your words don't change its headline or caption.** That your words leave the explanation alone is only tested. So is that the figure draws all of these and the made-up data notice, and has the same people in both layouts. (figure.stet)

**It takes ten others to push a study off the list of earlier ones.** A study that's kept goes first, and is listed once. Each of the rest falls by one place at most, and not at all if that study was above it already. Which studies are kept, the order of the rest, and that the browser stores the list, are only tested. (earlier.stet)

**The form never saves two groups with one name,** or a group named Everyone, Surveyed or Missed, whatever their capitals and outer spaces. No other name counts as taken. So two names that differ only in their inner spaces, or by an invisible character, are both saved, though they read the same. An older study that has a taken name still opens, but its form can't be saved until that's changed. (study.stet, editor.stet)

**The sums behind a trend can't overflow,** in a comparison, in the search, or in the tests for faintness and for chance. The code that writes and draws the results isn't proved free of panics, so the rules above say what it gives whenever it gives an answer.

These are checked at run time: a study that comes from a file or from the browser's storage has 144 cells, counts from 0 to 25, and valid names, scales, decimals and words, or else it's refused. The forms check those in the same way.

The rest is only tested:
- where lines, marks, averages, outlines and axes lie, the numbers on the axes, that the tags leave over half of each line showing, the figure's key, and the size of a slope under Automatic
- that each step of the search narrows the gap between the slopes as much as any other would, and the slope that's listed beside a cell
- that the page shows what it's given, and the brushes, double clicks, Undo, saving, the forms, and that one tab doesn't overwrite another's work unseen
- that while there's room, every change is saved or is refused with a message, even after a failed save
- that the page says when a change couldn't be saved, a study couldn't be kept or a saved text couldn't be read
- that the list of cells shows all five columns, in windows as narrow as 320 pixels
- that studies, lists and files from before there were words or a choice of decimals still open
- the quotation marks around a claim
- that right-to-left names read in their own direction, and move nothing around them. The tests work out the order of each line by a model of Unicode's rules, and don't measure it in a browser.
- the figure's order, its sizes on a phone, and that its text is neither cut off nor overlapping, as Chromium measures it
- the exports. The tests decode the downloaded PNG, and look for its marks, its lines, ink where each label belongs, and blank margins. They don't read its letters.

## What the brief left open
- A trend is a least-squares line, with each person at the middle of their cell. Two people in different columns are enough. The page doesn't test for significance, but the caption says "very slightly" of a correlation under 0.1.
- A flat trend reverses nothing. If only some groups run against everyone, the verdict is "Partly reversed". The trend of those who were missed is listed, but is never called a reversal.
- A cell is responsible if correcting it brings the slopes closer. For selection that means surveying everyone in it, and for grouping, leaving its people out. A cell that ends the reversal by itself comes first. Otherwise the cells are chosen one at a time, and those that turn out not to be needed are put back.
- The grid is 12 by 12, and a cell holds up to 25 people from each group. The verdict, counts, slopes and blamed cells are those of the people who were reached, even when a reversal is by chance.
- A measure's name gets a capital on its axis, unless its first word has one of its own or begins with a Greek letter, as "pH" and "µg" do.
- A line's tag may cover the end of a line, and some people's marks.
- The explanation is part of the figure and the copied caption, and isn't repeated beside the grid. If reaching the blamed cells would leave the survey flat, it gives the slope as 0.
- A study with your words but nobody on its grid isn't kept under **Earlier studies**, like any other empty one.
- The page stays light in dark mode, to match the figure that it exports.

## Limits
- A share that isn't whole is rounded up or down by where the cell is, and the errors can pile up. "One in four" never reaches someone who's alone in the first, third or any other odd column. With few people, rounding alone can reverse a survey. The page calls that chance if the rounding made at least half of the gap between the slopes.
- "Most responsible" needn't mean the fewest cells. Every cell that's blamed is needed, but a different, smaller set may exist. The first example blames 30 cells, where another choice needs 24. The search favors the cells of a small, steep group, and may end a reversal by leaving that group without a trend.
- All of an axis's numbers have one size, at which the widest fits. They're shortened, as in 50k and 1.25M, only if they're all whole thousands and one is 100,000 or more in size. Other long numbers, such as 1,000,500, still shrink and can be hard to read. So does 12.125M, though only by a quarter. Numbers elsewhere are written in full. In the list of cells, a word or a number that doesn't fit its column is broken across lines. In the table of trends, a long slope squeezes the names instead, which shows on a phone.
- The stacked grid is narrower, so a tag shrinks there if its name is some 28 letters as wide as W. Such a name shrinks in the key of either layout.
- An exported file can't measure its reader's fonts, so lines wrap by a generous estimate of each letter's width. They end early in a narrow font, and in scripts such as Arabic and Thai. A line that's full of a rare and very wide sign could still run over, and so could a tag whose name is mostly wide letters that aren't ASCII.
- Your headline, claim and credit get no direction marks, so their lines are laid out from left to right in any script. A program that doesn't know Unicode's isolates may still garble a copied caption or an SVG.
- A browser has no lock on its storage, so if two tabs replace a study within a few milliseconds, one entry of **Earlier studies** may be lost.
- If a tab catches up and there's no room to keep its unsaved study, that study is lost, and the page says so. Undo doesn't bring it back, since that would overwrite the other tab's work.
- Once the notice that a change couldn't be saved is dismissed, it isn't repeated while saving goes on failing.
- A file of over 1,000,000 bytes is refused, even if it holds a sound study.
- Automatic may round an exact half either way, so 1.15 is "+1.1" and 1.25 is "+1.3".
- In a dark high-contrast theme, the axes' names and some of the ruling vanish, and hollow marks look solid.
- A tag can hide most of an outlined cell's people, and half of its outline.
- The capital on an axis can change a unit, so "mm of rain" becomes "Mm of rain".

## The code
It's all in site/src, with the tests beside the code.

| Part | Files |
|-|-|
| The rules | grid, trend, comparison, culprits, brush, study, words, examples, earlier, reasons |
| The words | caption, explanation, averages, decimals, story, table_rows, wording, direction |
| Pictures, as plain data | shapes, frame, marks, lines, paragraphs, layout, figure_key, figure |
| Files to download or open | svg_file, png_file, study_file |
| The state | editor, shared_slot, commands, double_clicks |
| The views | app, and the rest |

The page uses Stet's look, data table, undo, tabs, menus, dialog, toasts, tooltips, shortcuts, file button and icons. This copy of Stet has no part for charts, so they're drawn here. Its `unicode/wrapping` doesn't break within a word, so the figure's text is wrapped here too. The decimals are chosen in a plain `<select>`, since `menus.Select` is for options that need markup.
