# Piping Drawing Highlighter

A page for a review meeting, which divides the piping diagram of a made-up gas metering station into
colored sections. It opens on an example that's half done, with a bypass that the chair has missed.

1. **Mark boundary:** click the valves and flanges where sections end.
2. **Name section:** click a pipe, and its color runs until it meets a boundary.
3. **Inspect and pin:** click a valve or a meter to record its pressure rating or pin a concern.
   Go through the sections, check each one's lowest rating, and mark it as reviewed.
4. **Findings** lists bypasses, unreviewed branches and ratings that are below operating pressure.
5. **Worksheets** gives a sheet for each section, to print, save as a PDF or download as CSV.

The review is kept in the browser, and can be saved to a file. Press `?` for the shortcuts.

It's written in Stet, whose pages are experimental, and has been tried only in Chromium.

    stet run --watch    # serves the page, and needs Node 22.15 or later
    stet prove          # proves the claims
    stet test           # runs the tests, some of them in Chromium
    stet release        # writes the site to site/dist

## The rules

These are **proved** in site/src/rules, for any network of pipes and any review. The proofs are about
the answers that the code gives, and don't show that it always finishes.

| Rule | Where |
|-|-|
| Color passes through every junction. It never passes a boundary, or between pipes that share no joint. | piping, coloring |
| A section has the pipe where it was named, and only pipe that's connected to that. Color never stops short of a boundary, unless it meets another color. | coloring |
| Every segment is in exactly one section, or else in exactly one unassigned branch. | survey, branches |
| If any run of pipe leads out of a section without passing a boundary, a bypass is reported for that section. Each such bypass is an unbroken route between the pipes where its two sections were named. | bypasses, links |
| A section's lowest rating is one that's recorded for a fitting on its pipe, and no such fitting has a lower one recorded. | ratings, survey |
| A section counts as reviewed only if all its pipe is in the list that's stored with it. Storing that list, when the chair marks the section, is only tested. | survey |
| Marking or lifting a boundary, or removing a section, loses no rating or concern. | review |

These are **only tested:**

- That the station's pipes share a joint just where the drawing shows one, and not at its two crossings.
- How unassigned pipe is grouped into branches, and which section gets a pipe that two can reach.
- Finding the bypass lines that have a boundary, and the boundaries that divide nothing.
- Which fittings and concerns a section lists, and the warnings about its pressure.
- All that the page draws, the worksheets, saving, files and Undo.

The layout of the printed pages was only checked by eye.

## Where the brief was silent

- A boundary goes at a valve, a flange or an insulating joint. Nothing else stops color, not even a
  valve that's normally closed.
- A fitting at a boundary counts in both sections, since it holds back the gas on both sides.
- If two sections have no boundary between them, each segment goes to the one that was named the
  fewest segments away, and neither can be marked as reviewed. One route is traced for each place
  where their colors meet, so closing one route may bring another to light.
- A line that's drawn as a bypass is still reported once it has a boundary, since opening it would
  still join the two sections.
- Pipe is unreviewed if it has no section, if its section hasn't been marked as reviewed, or if it
  joined the section after that. A new rating or concern doesn't reopen a section.
- A fitting has one rating, above 0 and up to 1000 barg. Unrated fittings are counted beside the
  lowest rating, since one of them may be weaker.

## The code

site/src/rules has no vars or views. meeting.stet holds the review, and desk.stet what the chair is
looking at. The views are mostly in diagram/, panel/ and worksheets/.

The page uses Stet's look, icons, zoomable, panes, sortable, data_table, undo and uploads, and its
dialog, toasts, tabs, menus, tooltips, shortcuts and combobox. The worksheets' tables don't use
data_table, since they're for paper and have nothing to sort or select. A narrow window doesn't use
panes, since there the drawing and the panel scroll as one page.
