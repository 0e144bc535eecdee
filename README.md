# Who Got Counted
A web page, with no server, that shows how a true statistic can mislead. You spray made-up people from up to four groups onto a grid of two measures, and paint which cells a survey reaches. The page compares the trends for everyone, for each group and for those surveyed. When grouping or selection reverses the trend, it says so, marks the cells most responsible, and makes a pair of charts with a plain caption.

It's written in Stet, whose pages are experimental. It has only been tried in Chromium.

    stet run --watch    # serves it at http://127.0.0.1:8080
    stet test           # needs Node 22.15 or later, and Chromium
    stet prove
    stet release        # writes the site to site/dist

## Using it
- Start from one of the **Examples**, or **Clear grid**. **Names and scales** makes the study your own.
- Choose a group and drag on the grid to spray it. Choose a share, from all to none, and drag to paint the survey. The arrow keys and Enter paint too, and **How it works** lists the other keys.
- Point at a cell to count its people. With a finger, choose **Just look** first.
- The **Grouping** and **Selection** tabs each have a verdict. The open one decides which lines are drawn, which cells are blamed and what's exported.
- Under **Show your readers**, download the figure as a PNG or an SVG, or copy its caption. Each says that the data is made up.
- The study is kept in the browser, and can be saved to a file. Undo goes back 200 changes, until the page is reloaded or another tab changes the study.

## The rules, and what's proved
These are proved for every grid.
- **Surveyed and missed people add up exactly** to the population in every cell, and so do each group's. The number surveyed is less than one person away from the share that was painted. (grid.stet)
- **There's a trend just when the people are in at least two columns.** (trend.stet)
- **A verdict is a reversal just when the slopes have opposite signs:** everyone's is above zero and a group's or the survey's is below, or the other way around. The signs are worked out in whole numbers, and match a second definition that goes through every pair of people. Every reversed group is found, a full reversal has no group that isn't reversed, and a survey that reaches everyone is never accused. (comparison.stet)
- **Cells are blamed just when there's a reversal,** and the corrected grid differs only in those cells. The search goes on until its own check finds no reversal left, so that rule is checked on every call. That it always gets there is only tested. (culprits.stet)

The rest is only tested:
- that the words and the drawings follow those results, so that no line is drawn without a trend, and the caption announces a reversal only with the verdict
- where lines and marks lie, and the slopes in the measures' own units
- that each blamed cell narrows the gap between the slopes as much as any other would
- the brushes, Undo, saving, the form and the exports

The tests check only the PNG's format and size. What's in it was checked by eye.

## What the brief left open
- A trend is a least-squares line, with each person at the middle of their cell. Two people in different columns are enough. The page doesn't test for significance, but the caption says "very slightly" of a correlation under 0.1.
- A flat trend reverses nothing. If only some groups run against everyone, the verdict is "Partly reversed". The trend of those who were missed is listed, but is never called a reversal.
- A cell is responsible if correcting it brings the slopes closer. For selection that means surveying everyone in it, and for grouping, leaving its people out. The cells are chosen one at a time, so a smaller set may exist.
- The grid is 12 by 12, and a cell holds up to 25 people from each group. A share that isn't whole is rounded up or down, by where the cell is. Four cells side by side in a row, with the same people and the same share, come out exact together. Elsewhere the errors can pile up, by less than one person per cell: with one person in every cell of the first, third and fifth columns, "One in four" reaches none of the 36. The counts, trends and captions are always those of the people who were reached.
- The page stays light in dark mode, to match the figure that it exports.

## The code
It's all in site/src, with the tests beside the code.

| Part | Files |
|-|-|
| The rules | grid, trend, comparison, culprits, brush, study, examples |
| The words | caption, wording |
| Pictures, as plain data | shapes, frame, marks, lines, figure |
| Files to download or open | svg_file, png_file, study_file |
| The state | editor, commands |
| The views | app, and the rest |

The page uses Stet's look, data table, undo, tabs, menus, dialog, toasts, tooltips, shortcuts, file button and icons. This copy of Stet has no part for charts, so they're drawn here.
