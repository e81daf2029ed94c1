# Piping Drawing Highlighter

A page for a review meeting, which divides the piping diagram of a made-up gas metering station into
colored sections. It opens on an example that's half done, with a bypass that the chair has missed.

1. **Mark boundary:** click the valves and flanges where sections end.
2. **Name section:** click a pipe, and its color runs until it meets a boundary.
3. **Inspect and pin:** click a valve or a meter to record its pressure rating or set point, or to pin
   a concern. Go through the sections, check each one's lowest rating and what's beyond its
   boundaries, and mark it as reviewed.
4. **Findings** lists bypasses, pressure breaks, missing pressures, unreviewed branches, sections that
   have changed since their review, and ratings that are below operating pressure. A branch that
   another review covers can be set aside there.
5. **Worksheets** gives a sheet for each section, to print, save as a PDF or download as CSV.

The review is kept in the browser, and can be saved to a file. Press `?` for the shortcuts.

It's written in Stet, whose pages are experimental, and has been tried only in Chromium.

    stet run --watch    # serves the page, and needs Node 22.15 or later
    stet prove          # proves the claims
    stet test           # runs the tests, some of them in Chromium
    stet release        # writes the site to site/dist

## Pressure breaks

A **break** is a boundary between two sections whose operating pressures are recorded and differ.

Its **pipe at risk** is all that gas would reach from its low side, in any section or none. Gas passes
boundaries too, except those at a normally closed, control or relief valve, or at a check valve against
its flow. It never enters a section that operates at the high pressure or more. Every fitting on that
pipe is at risk, including the break and those at the ends, and the **limit** is their lowest rating.

A break gets the first verdict that fits:

1. **Open bypass:** its low section has one.
2. **Fully rated:** every fitting at risk is rated at the high pressure or more.
3. **Ratings missing:** none is rated below it, but some are unrated.
4. **Protected,** naming all of these that it has:
   - A shutdown valve set at or below the limit, at the break, or on its high side with no tee between.
   - A relief valve set at or below the limit, whose inlet pipe is at risk, and that isn't shut off.
   - The vent stack, if it's at risk with no valve between it and the break.
5. **Unprotected.**

A break's **leak** follows the pipe at risk from the low side, and stops at every normally closed
valve. If it reaches a fitting that's rated below the high pressure, the ends included, a relief valve
is **shut off** unless the leak reaches its inlet too. That still misses these:

- A weak fitting beyond the first closed valve. If the leak itself reaches none, any relief valve on
  the pipe at risk counts, even with a second closed valve between it and that fitting.
- An unrated fitting. It isn't taken as weak, so rate the closed valves beside a break.
- Any other valve that someone shuts, or that trips, between the weak fitting and the relief valve.

**Relief capacity isn't checked.** "Protected" doesn't say that a relief valve or the vent is large
enough for the flow.

A break is on the card and the worksheets of its high section, and of every section with pipe at risk.
Each that's "Unprotected" or "Ratings missing" counts as one finding. The list of sections flags each
that has a warning, or pipe at risk from an unprotected break.

Only a relief or shutdown valve has a set point. It never counts as a rating, or moves a color.

A bypass that's reported with a boundary, joins different operating pressures and has no break on it
says **"Not checked as a pressure break"** wherever it's listed, and counts as one finding.

A **gap** is a connected stretch of pipe with no operating pressure, whether it's unassigned, out of
scope or named. It crosses any boundary but one at a relief valve, where it meets nothing. It's "Not
checked as a pressure break" if it meets two different operating pressures, or meets any and includes
named pipe. That's one finding, which is also on the card and the worksheets of each section that the
gap meets or includes. A gap that's wholly on a bypass that already says so isn't listed again. A gap
changes no status.

## Out of scope

Once a section is named, an unassigned branch can be **set aside,** with a reason of up to 200
characters that isn't blank. It's then no finding, is grayed out on the drawing, and is counted apart
in the bar. Once all other pipe is reviewed, the page says "Every pipe in scope reviewed".

- Pipe that's out of scope always has its reason, in Findings and on every worksheet.
- Setting a branch aside and bringing it straight back leaves the review as it was.
- A reason covers just the segments that the branch had when it was given. Pipe that joins them later
  is unassigned.
- Color runs into pipe that was set aside, as into any other. That pipe is in scope for as long as a
  section has it, and is out of scope again, with its reason, once none does.
- Gas knows nothing of scope. The pipe can still be at risk from a break, and its ratings still set the
  limit.
- Its pins stay on every worksheet, under "Concerns on pipe that's out of scope", and likewise for
  ratings and set points. Such a fitting's card says "It's out of scope." A fitting that also touches
  unassigned pipe stays with that.
- Beyond a boundary, it's called "Pipe that's out of scope", and not "Unassigned pipe".
- A reason loses the spaces at its ends. In a CSV file, one that a spreadsheet would run as a formula
  gets an apostrophe, as a concern does.

## The rules

The rules in the tables below are **proved** for any network of pipes and any review. The claims are in
site/src/rules, apart from those on the worksheet and on storage. Three limits hold for all of them:

- **They're about what the code works out, and not what you see.** That the drawing, the cards,
  Findings, the bar, the printed sheets and the CSV files show it is only tested. So is that each
  control asks for the right change.
- **They take the station's drawing on trust.** It's only tested that its segments cover its lines and
  join just where the picture shows a joint, that each tag is drawn once, that a boundary has two
  sides, that lines are drawn with the flow, and that its four bypass lines are marked as such.
- **They don't rule out a panic,** though working out the colors and the findings can't loop forever.

| Color and scope | Where | Only tested |
|-|-|-|
| Color passes through every junction. It never passes a boundary, or between pipes that only cross. | piping, coloring | |
| A section has the pipe where it was named, and only pipe that's connected to that. Its color runs until it meets a boundary or another color. | coloring | Which section gets a pipe that two can reach. |
| In a review that the page accepts, every segment is listed just once: in a section, in an unassigned branch, or as out of scope. | survey, branches | How unassigned pipe is grouped into branches. |
| Pipe is out of scope just when it has been set aside and no section has it. It keeps the reason that it was given, which isn't empty or all spaces, but could be an invisible character. | scope, survey | |
| Once a section is named, any unassigned branch can be set aside, and no other pipe can. Bringing a branch straight back leaves the review as it was. | review, survey | |

| Bypasses | Where | Only tested |
|-|-|-|
| A section has an open bypass, and that status, just when pipe leads out of it without passing a boundary. | bypasses, links, survey | |
| Wherever two colors run into each other, an unbroken route is traced between the pipes where their sections were named. There may be other ways between them, which aren't traced yet. | bypasses, links | That no route is repeated or has a detour, its name, and the valves that it offers for a boundary. |
| A line that's drawn as a bypass is also reported, with its pipe and sections, just when it has a boundary and has pipe in two or more sections. | links, survey | The valves that the report names. |
| Such a line is "Not checked as a pressure break" just when its sections have different recorded pressures and no break is on it. | survey | |

| Sections and ratings | Where | Only tested |
|-|-|-|
| A section lists just its own bypasses, and just the fittings on its pipe, with their ratings, set points and concerns. | survey | That its concerns are in order of urgency. |
| A section lists each of its boundaries, with the section that's beyond it, if there is one. | borders, survey | The pressure that's given for that section, and telling unassigned pipe from pipe that's out of scope. |
| A fitting and its pins are listed apart from the sections just when no section has it. | survey | Whether that's as unassigned or as out of scope. |
| A section's lowest rating is the lowest that's recorded for a fitting on its pipe. The section is underrated just when that's below its recorded operating pressure. | ratings, survey | The words of its warnings and cautions. |
| A section is warned of the weakest fittings in other sections that its gas can reach without passing a boundary, just when they're rated below its recorded operating pressure. This check stops at every boundary, even an open valve. | exposure, survey | The order of their tags. |
| A set point never changes a color or a lowest rating, and is never taken as a break's limit. | survey, breaks | |

| Pressure breaks | Where | Only tested |
|-|-|-|
| A boundary is reported as a break just when it has a section on each side, and their operating pressures are recorded and differ. If a pressure is missing, or the pipe on one side is unassigned or out of scope, there's a gap and no break. | breaks, survey | |
| A break's pipe at risk, limit, weakest fittings, number unrated, verdict and devices follow the rules above. The unprotected breaks come first. | floods, breaks, survey | How the pipe is followed to a shutdown valve and to the vent stack, and which fittings count as valves. |
| If a fitting at risk is rated below the high pressure, the break is "Unprotected" or "Open bypass", or else names the vent stack or a device that's set no higher than that rating. | breaks | |
| No relief valve is named if the break's leak reaches a fitting that's rated below the high pressure, and doesn't reach that valve's inlet. **See above for what this misses.** | breaks | |
| A section lists just the breaks that it's the high side of, or has pipe at risk from. So each break is on the worksheets of both its sections. | survey, worksheet | |

| Gaps | Where | Only tested |
|-|-|-|
| Wherever two different operating pressures have only a gap between them, other than through a boundary at a relief valve, that gap or its bypass is "Not checked as a pressure break". | gaps, survey | |
| All pipe with no operating pressure is in a gap, which takes in all such pipe that adjoins it. A gap has just the sections that it meets and includes, and is a finding just as the rule above says. | gaps, survey | That a gap is one connected stretch, and is listed just once. |
| A section lists just the gaps that are findings, and that meet or include it. | survey | |

| Sign-offs | Where | Only tested |
|-|-|-|
| A section is "Reviewed" just when it has no open bypass, its sign-off covers all its pipe, and no figure or break has undone that sign-off, as set out under "Where the brief was silent". If only the last fails, it's "Changed since review". | figures, survey | That marking a section stores its pipe, figures and breaks in the sign-off. |
| No section is "Reviewed" with a fitting rated below its operating pressure, unless its sign-off has both those figures. Nor is it with pipe at risk from an unprotected break, unless its sign-off has that break's tag. | survey | The same. |
| The review is complete just when every section is reviewed, and all other pipe is out of scope. It can still have findings. | survey | |

| Worksheets and saving | Where | Only tested |
|-|-|-|
| A worksheet has each of its section's breaks with its verdict, each concern with its tag and words, each fitting's tag, and as many rows of bypasses and of gaps as the section has. It has the reason for all pipe that's out of scope, and no such table if there's none. | worksheet | All else on it, including the ratings, the segments and the pins that no section has. |
| Each change to a boundary, a section, a rating, a set point, a concern or the scope does what was asked, and leaves the rest of the review alone. | review | Which parts of a concern an edit sets, which fittings can take a boundary, and a new section's color. |
| No change leaves a review that the page would refuse to open. That's so long as it names the drawing's own pipe and fittings, a set point is for a valve that takes one, and a new section has a name. | review | That a review reads back from JSON as it was. |
| A review is valid only for a drawing that has the fingerprint it was saved with. | review | That the fingerprint changes with the piping, and that the page opens just the valid reviews. |
| The page's own code changes the browser's storage only to save the review, or to discard one that it couldn't read. | app | That an unreadable review outlasts a save and is offered as a file, and that just the chosen one is discarded, after asking. |

These are **only tested,** along with the last column of each table:

- What the worksheets say. A full set is exported for each of many generated reviews, read back from
  CSV, and compared with a slow model. It must have each segment in one section or as unassigned,
  every pin, and each section's status, fittings, lowest rating, warnings, concerns, bypasses,
  boundaries, set points, breaks and gaps. The printed sheets are compared with the files for one
  review that has every status.
- That the worksheets still have each segment once, and lose no warning, break or pin, as branches are
  set aside, cut, joined, colored and brought back. Made-up meetings are played against a model that
  remembers each segment's reason.
- That all the text on a printed worksheet wraps within the width of A4, at its usual size, with each
  tag on one line. That's measured with every field full of one long word, and of other kinds of text.
- That a worksheet's picture cuts through no tag, set point or legend.
- Finding the boundaries that divide nothing, and counting the findings.
- Which figures and breaks a sign-off holds, and what's said to have changed. Made-up meetings are played a step
  at a time, against a model that remembers the review at each sign-off.
- That a click or a tap does the same with a field half typed as it does after Enter, and that each
  field for a pressure says why it refuses an entry.
- All that the page draws, following the focus, saving, files and Undo.

These are **checked at run time,** whenever a review is read from a file or from the browser:

- It was made on this piping, and its boundaries, sections and pins are at places that can have them.
- No two sections were named on one segment, no name is empty, and no two concerns have one id.
- Each pressure is in range. That's also checked as one is typed.
- Each segment that's set aside is on the drawing, and has just one reason, which isn't empty, all
  spaces or too long. That's also checked of a reason as it's given.

How the printed sheets fall onto pages was only checked by eye, and that a review outlasts a killed
browser was only tried by hand.

## Where the brief was silent

- A boundary goes at a valve, a flange or an insulating joint. Nothing else stops color, not even a
  valve that's normally closed.
- Two pressures that have unassigned pipe between them, or a section with no operating pressure, make
  a gap and no break. So with boundaries at both HV-505 and HV-506, the bypass is "Not checked as a
  pressure break" until the spool between them is named and given a pressure. Setting it aside doesn't
  do that.
- A relief valve that isn't a boundary doesn't end a gap, as it doesn't end a color.
- A gap is called after the sections that it includes, or else after its line. It's listed under
  "Missing pressures", and on a worksheet just after the breaks. The list of sections doesn't flag it.
- A fitting at a boundary counts in both sections, since it holds back the gas on both sides.
- If two sections have no boundary between them, each segment goes to the one that was named the
  fewest segments away, and neither can be marked as reviewed. The routes that are traced are those
  along which the two colors ran into each other, so closing one may bring another to light. A bypass
  that has one color all round it stays untraced until the main line beside it has a boundary.
- A line that's drawn as a bypass is still reported once it has a boundary, since opening it would
  still join the two sections.
- Pipe is unreviewed if it's unassigned, if its section hasn't been marked as reviewed, or if it
  joined the section after that.
- A reviewed section is "Changed since review" while its operating pressure isn't the one that it was
  marked with, or a fitting on its pipe has a new figure that's below the operating pressure or the
  lowest rating that it was marked with. So it is while it has pipe at risk from an unprotected break,
  unless that was true of the break at the same fitting when it was marked. Nothing else does that.
  Putting the figures back restores it, and so does marking it again, even while it has a warning.
- "Open bypass" comes first, and then "Grown since review". A section lists the figures that undid its
  sign-off only while it's "Changed since review". The bar counts none of its pipe as reviewed then,
  or while it has an open bypass.
- A sign-off covers the figures that were on show, and not any that another tab has just recorded. One
  that was saved without figures or breaks counts as marked with those that its review has, on the
  pipe that was signed off.
- A rating, a set point or an operating pressure is from 0.01 to 1000 barg, with at most two decimals.
  A field that refuses an entry says so, in words that are in site/catalogs/en.json.
- A fitting has one rating. Unrated fittings are counted beside the lowest rating, since one of them
  may be weaker.
- Only a "Protected" break names devices. The vent stack counts only if the way to it that has no valve
  is itself at risk. Flanges and insulating joints aren't valves.
- A valve that isn't a boundary doesn't end the pipe at risk, even if it's normally closed or a check
  valve. A leak stops at the first kind, and passes the second.
- A section is also warned of the weakest fittings that it's open to, through any number of sections,
  if they're below its operating pressure. The boundaries at the far ends count. That's a finding of
  its own, and doesn't change the section's lowest rating.
- A click or a tap on a control records the field that's being typed in, and then acts on what was
  pressed. The card doesn't move until the press has ended.
- A field that's being typed in is recorded when the page closes or its layout changes, as it is at a
  click elsewhere. A concern isn't stored until it's pinned, so the browser asks before leaving one
  half written, or a reason, or after a save has failed. A phone may not ask.
- A fitting or a pipe that gets the keyboard's focus is brought into view, at the same zoom. If a pipe
  is too long for the frame, its first straight part is. A click doesn't move the drawing.
- Unassigned pipe is listed on every worksheet, and so are the ratings, set points and concerns on it.
- A saved review names segments by their line and their place in it, and holds a fingerprint of what
  those names stand for. Once a fitting or a tee is added, removed or reordered, older reviews are
  refused, and aren't converted. Moving things on the paper, or rewording them, is safe.
- A review in the browser that can't be read stays until someone discards it, even if an earlier
  version of the page left it. Each has a notice, which offers its text unaltered as a file, and asks
  before discarding it. Neither touches the review in use.

## The code

site/src/rules has no vars or views. meeting.stet holds the review, and desk.stet what the chair is
looking at. leaving.stet looks after what isn't stored yet, and refused.stet what can't be read.
A field that can move a card waits in pressing.stet before it's recorded.
rules/breaks.stet judges the pressure breaks, rules/gaps.stet finds the gaps, and rules/floods.stet
follows the pipe for both. rules/scope.stet finds what's out of scope. The views are mostly in
diagram/, panel/ and worksheets/.

The page uses Stet's look, icons, zoomable, panes, sortable, data_table, undo and uploads, and its
dialog, toasts, tabs, menus, tooltips, shortcuts and combobox. The worksheets' tables don't use
data_table, since they're for paper and have nothing to sort or select. A narrow window doesn't use
panes, since there the drawing and the panel scroll as one page.
