# Piping Drawing Highlighter

A page for a review meeting, which divides the piping diagram of a made-up gas metering station into
colored sections. It opens on an example that's half done, with a bypass that the chair has missed.

1. **Mark boundary:** click the valves and flanges where sections end.
2. **Name section:** click a pipe, and its color runs until it meets a boundary.
3. **Inspect and pin:** click a valve or a meter to record its pressure rating or set point, or to pin
   a concern. Go through the sections, check each one's lowest rating and what's beyond its
   boundaries, and mark it as reviewed.
4. **Findings** lists bypasses, pressure breaks, unreviewed branches, sections that have changed since
   their review, and ratings that are below operating pressure. A branch that another review covers
   can be set aside there.
5. **Worksheets** gives a sheet for each section, to print, save as a PDF or download as CSV.

The review is kept in the browser, and can be saved to a file. Press `?` for the shortcuts.

It's written in Stet, whose pages are experimental, and has been tried only in Chromium.

    stet run --watch    # serves the page, and needs Node 22.15 or later
    stet prove          # proves the claims
    stet test           # runs the tests, some of them in Chromium
    stet release        # writes the site to site/dist

## Pressure breaks

A **break** is a boundary between two sections whose operating pressures are recorded and differ.

Its **pipe at risk** is all that gas would reach from its low side, in any section or none. Gas passes
boundaries too, except those at a normally closed, control or relief valve, or at a check valve against
its flow. It never enters a section that operates at the high pressure or more. Every fitting on that
pipe is at risk, including the break and those at the ends, and the **limit** is their lowest rating.

A break gets the first verdict that fits:

1. **Open bypass:** its low section has one.
2. **Fully rated:** every fitting at risk is rated at the high pressure or more.
3. **Ratings missing:** none is rated below it, but some are unrated.
4. **Protected,** naming all of these that it has:
   - A shutdown valve set at or below the limit, at the break, or on its high side with no tee between.
   - A relief valve set at or below the limit, whose inlet pipe is at risk.
   - The vent stack, if it's at risk with no valve between it and the break.
5. **Unprotected.**

**Relief capacity isn't checked.** "Protected" doesn't say that a relief valve or the vent is large
enough for the flow.

A break is on the card and the worksheets of its high section, and of every section with pipe at risk.
Each that's "Unprotected" or "Ratings missing" counts as one finding. The list of sections flags each
that has a warning, or pipe at risk from an unprotected break.

Only a relief or shutdown valve has a set point. It never counts as a rating, or moves a color.

A bypass that's reported with a boundary, joins different operating pressures and has no break on it
says **"Not checked as a pressure break"** wherever it's listed, and counts as one finding.

## Out of scope

Once a section is named, an unassigned branch can be **set aside,** with a reason of up to 200
characters that isn't blank. It's then no finding, is grayed out on the drawing, and is counted apart
in the bar. Once all other pipe is reviewed, the page says "Every pipe in scope reviewed".

- Pipe that's out of scope always has its reason, in Findings and on every worksheet.
- Setting a branch aside and bringing it straight back leaves the review as it was.
- A reason covers just the segments that the branch had when it was given. Pipe that joins them later
  is unassigned.
- Color runs into pipe that was set aside, as into any other. That pipe is in scope for as long as a
  section has it, and is out of scope again, with its reason, once none does.
- Gas knows nothing of scope. The pipe can still be at risk from a break, and its ratings still set the
  limit. Its pins stay on every worksheet, with those on unassigned pipe.
- Beyond a boundary, it's called "Pipe that's out of scope", and not "Unassigned pipe".
- A reason loses the spaces at its ends. In a CSV file, one that a spreadsheet would run as a formula
  gets an apostrophe, as a concern does.

## The rules

These are **proved** for any network of pipes and any review. The claims are in site/src/rules, apart
from those on the worksheet and on storage. They're about the answers that the code gives, and don't
rule out a panic.

| What's proved | Where | Where the proof stops, and tests take over |
|-|-|-|
| Color passes through every junction. It never passes a boundary, or between pipes that share no joint. | piping, coloring | That the station's segments cover its lines, and share a joint just where the drawing shows one, and not at its two crossings. |
| A section has the pipe where it was named, and only pipe that's connected to that. Color never stops short of a boundary, unless it meets another color. | coloring | Which section gets a pipe that two can reach. |
| Every segment is in exactly one section, or else in exactly one unassigned branch, or else out of scope. In a review that fits its drawing, it's listed as out of scope only once. | survey, branches | How unassigned pipe is grouped into branches. |
| Pipe is out of scope just when it has been set aside and no section has it. It's listed with the reason that it was given, which isn't blank, and every worksheet has each of those reasons. With no such pipe, a worksheet has no "Out of scope" table. | scope, survey, worksheet | That Findings shows that list, the segments beside each reason on a worksheet, the bar, and what's grayed out. |
| Once a section is named, any unassigned branch can be set aside, and pipe that's in a section or has a reason can't. Bringing a branch straight back leaves the review as it was. | review, survey | That the buttons ask for those changes, and Undo. |
| A section has an open bypass, and the status "Open bypass", just when pipe leads out of it without passing a boundary. Every open bypass is an unbroken route between the pipes where two sections were named, whose colors meet. Wherever two pipes each bring a color up to a joint and the colors meet, a route runs along both. | bypasses, links, survey | That no route is repeated or has a detour, its name, and the valves that it offers for a boundary. |
| A bypass line is reported as having a boundary just when it runs into one and has pipe in two or more sections. The report has that line's pipe and those sections. | links, survey | That the station's four bypass lines are marked as such, and the valves that the report names. |
| A reported bypass counts as not checked just when it has a boundary, joins different operating pressures and has no break on its pipe. So every bypass line with a boundary and pipe at two pressures has a break on it, or counts as not checked. | survey | That Findings, the cards and the worksheets say so, and that it's one finding. |
| A section lists every reported bypass that joins it, open or not, and no other. It lists just the fittings on its pipe, with their ratings, set points and concerns. | survey | That its concerns are in order of urgency. |
| A section lists each of its boundaries, and what it gives as beyond one has pipe there. It gives itself only if nothing else has. | borders, survey | The words for this, and the pressure in them. |
| Every boundary between two different operating pressures is reported as a break, once for each time that its tag is drawn, and nothing else is. A section lists just those that it's the high side of or has pipe at risk from, so each is on both its sections' worksheets. | breaks, survey, worksheet | That each tag is drawn once, and that a boundary has just two sides. |
| A break's pipe at risk, its limit, the fittings that have that, the number unrated, its verdict and its devices follow the rules above. The unprotected breaks come first. | floods, breaks, survey | How the pipe is followed to a shutdown valve and to the vent stack, which fittings count as valves, and that the station's lines are drawn with the flow. |
| Whenever gas from a break can reach a fitting that's rated below its high pressure, the break is "Unprotected" or "Open bypass", or names the vent stack or a device that's set no higher than that rating. | breaks | What the cards and Findings show of it. |
| Reviews that differ only in their set points have the same colors and lowest ratings. A break's limit is always a rating. | survey, breaks | |
| A concern, or a fitting with its rating and set point, is listed as unassigned just when no section has that fitting. | survey | That the worksheets print that list. |
| A section's lowest rating is one that's recorded for a fitting on its pipe, and no such fitting has a lower one recorded. It counts as underrated just when one of them is below its operating pressure. | ratings, survey | The warnings and cautions that are written from this. |
| Of the other fittings that a section's gas can reach without passing a boundary, the lowest rated are all named, just when they're below its operating pressure. So whenever it can reach a fitting that's too weak, it has this finding or counts as underrated. | exposure, survey | The warning that's written from this, and the order of its tags. |
| A section is "Reviewed" just when it has no open bypass, all its pipe is in the list that's stored with it, and its figures and breaks stand, as set out below. If only the last fails, it's "Changed since review". The review is complete just when every section is reviewed, and all other pipe is out of scope. | figures, survey | That the page stores the section's pipe, figures and breaks when the chair marks it, what it says has changed, the bar's count, and that it shows "Every pipe reviewed" only of a complete review, with "in scope" if any pipe isn't. |
| No section is "Reviewed" with a fitting below its operating pressure, unless both those figures are stored with its sign-off. Nor is it with pipe at risk from an unprotected break, unless that break's tag is. | survey | The same. |
| Each change to a boundary, a section, a rating, a set point, a concern or the scope does what was asked, and leaves the rest of the review alone. | review | That each control asks for the right change, which parts of a concern an edit sets, which fittings can take a boundary, and a new section's color. |
| A review that fits its drawing still fits after any change, so long as the change names that drawing's pipe and fittings, a set point is for a valve that takes one, and a new section has a name. | review | That the controls name only those, and that a review reads back from JSON as it was. |
| A review fits a drawing only if it has that drawing's fingerprint. | review | That the fingerprint changes with the piping, and that the page opens just the reviews that fit. |
| A worksheet has a row for each of its section's breaks, concerns and fittings, and as many rows of bypasses as the section has. | worksheet | Everything on it but the breaks' tags and verdicts, the fittings' tags, the concerns' tags and words, and the reasons for what's out of scope. |
| The page's own code changes the browser's storage only to save the review, or to discard a refused one. The compiler checks this. | app | That a save sets a refused review aside, that each one is found and offered, and that just the chosen one is discarded, after asking. |
| Working out the colors and the findings can't loop forever. | survey | |

These are **only tested,** along with the last column above:

- What the worksheets say. A full set is exported for each of many generated reviews, read back from
  CSV, and compared with a slow model. It must have each segment in one section or as unassigned,
  every pin, and each section's status, fittings, lowest rating, warnings, concerns, bypasses,
  boundaries, set points and breaks. The printed sheets are compared with the files for one review
  that has every status.
- That the worksheets still have each segment once, and lose no warning, break or pin, as branches are
  set aside, cut, joined, colored and brought back. Made-up meetings are played against a model that
  remembers each segment's reason.
- That a worksheet's picture cuts through no tag, set point or legend.
- Finding the boundaries that divide nothing, and counting the findings.
- Which figures and breaks a sign-off holds, and what's said to have changed. Made-up meetings are played a step
  at a time, against a model that remembers the review at each sign-off.
- All that the page draws, following the focus, saving, files and Undo.

These are **checked at run time,** whenever a review is read from a file or from the browser:

- It was made on this piping, and its boundaries, sections and pins are at places that can have them.
- No two sections were named on one segment, no name is empty, and no two concerns have one id.
- Each pressure is in range. That's also checked as one is typed.
- Each segment that's set aside is on the drawing, and has just one reason, which isn't blank or too
  long. That's also checked of a reason as it's given.

The layout of the printed pages was only checked by eye, and that a review outlasts a killed browser
was only tried by hand.

## Where the brief was silent

- A boundary goes at a valve, a flange or an insulating joint. Nothing else stops color, not even a
  valve that's normally closed.
- Two pressures that have unassigned pipe between them, or a section with no operating pressure, make
  no break. So with boundaries at both HV-505 and HV-506, the bypass is "Not checked as a pressure
  break" until the spool between them is named and given a pressure. Setting it aside doesn't do that.
- A fitting at a boundary counts in both sections, since it holds back the gas on both sides.
- If two sections have no boundary between them, each segment goes to the one that was named the
  fewest segments away, and neither can be marked as reviewed. The routes that are traced are those
  along which the two colors ran into each other, so closing one may bring another to light. A bypass
  that has one color all round it stays untraced until the main line beside it has a boundary.
- A line that's drawn as a bypass is still reported once it has a boundary, since opening it would
  still join the two sections.
- Pipe is unreviewed if it's unassigned, if its section hasn't been marked as reviewed, or if it
  joined the section after that.
- A reviewed section is "Changed since review" while its operating pressure isn't the one that it was
  marked with, or a fitting on its pipe has a new figure that's below the operating pressure or the
  lowest rating that it was marked with. So it is while it has pipe at risk from an unprotected break,
  unless that was true of the break at the same fitting when it was marked. Nothing else does that.
  Putting the figures back restores it, and so does marking it again, even while it has a warning.
- "Open bypass" comes first, and then "Grown since review". A section lists the figures that undid its
  sign-off only while it's "Changed since review". The bar counts none of its pipe as reviewed then,
  or while it has an open bypass.
- A sign-off covers the figures that were on show, and not any that another tab has just recorded. One
  that was saved without figures or breaks counts as marked with those that its review has, on the
  pipe that was signed off.
- A fitting has one rating, above 0 and up to 1000 barg, and a set point has the same range. Unrated
  fittings are counted beside the lowest rating, since one of them may be weaker.
- Only a "Protected" break names devices. The vent stack counts only if the way to it that has no valve
  is itself at risk. Flanges and insulating joints aren't valves.
- A valve that isn't a boundary holds back no gas from a break, even if it's normally closed or a check
  valve.
- A section is also warned of the weakest fittings that it's open to, through any number of sections,
  if they're below its operating pressure. The boundaries at the far ends count. That's a finding of
  its own, and doesn't change the section's lowest rating.
- A field that's being typed in is recorded when the page closes or its layout changes, as it is at a
  click elsewhere. A concern isn't stored until it's pinned, so the browser asks before leaving one
  half written, or a reason, or after a save has failed. A phone may not ask.
- A fitting or a pipe that gets the keyboard's focus is brought into view, at the same zoom. If a pipe
  is too long for the frame, its first straight part is. A click doesn't move the drawing.
- Unassigned pipe is listed on every worksheet, and so are the ratings, set points and concerns on it.
- A saved review names segments by their line and their place in it, and holds a fingerprint of what
  those names stand for. Once a fitting or a tee is added, removed or reordered, older reviews are
  refused, and aren't converted. Moving things on the paper, or rewording them, is safe.
- A review in the browser that can't be read stays until someone discards it, even if an earlier
  version of the page left it. Each has a notice, which offers its text unaltered as a file, and asks
  before discarding it. Neither touches the review in use.

## The code

site/src/rules has no vars or views. meeting.stet holds the review, and desk.stet what the chair is
looking at. leaving.stet looks after what isn't stored yet, and refused.stet what can't be read.
rules/breaks.stet judges the pressure breaks, and rules/floods.stet follows the pipe from them.
rules/scope.stet finds what's out of scope. The views are mostly in diagram/, panel/ and worksheets/.

The page uses Stet's look, icons, zoomable, panes, sortable, data_table, undo and uploads, and its
dialog, toasts, tabs, menus, tooltips, shortcuts and combobox. The worksheets' tables don't use
data_table, since they're for paper and have nothing to sort or select. A narrow window doesn't use
panes, since there the drawing and the panel scroll as one page.
