# Piping Drawing Highlighter

This page is for a meeting that reviews the piping diagram of a made-up gas metering station. The chair
marks boundaries and names what lies between them, and color runs along the pipes to show each section.
The team pins ratings and concerns to the fittings. The page finds bypasses, weak fittings and
unreviewed pipe, and exports a worksheet for each section.

To start it, run `stet run --watch`, which needs Node 22.15 or later, and open the address that it
prints. There's no server to keep the review, so it stays in the browser until you save it to a file.
Press `?` for the shortcuts.

## A first review

A first visit shows an example that's half done. To get back to it, choose **New**, and then **Example
review**.

1. **Look at the drawing.** It has six colored sections, and a route that's traced in red, where the
   chair has missed a bypass. The bar below says "90 segments · 21 reviewed · 14 unassigned", and the
   Findings tab counts 7.
2. **Close the bypass.** Click "1 open bypass" in the bar, and Findings shows "Regulator bypass". Under
   "Mark a boundary at", click HV-506. The red route goes, and there are now three pressure breaks, each
   from 70 barg into pipe with a limit of 19.6. PCV-502 and HV-506 are "Unprotected", and PCV-501 is
   "Protected by SSV-501 (set at 18 barg)".
3. **Protect the breaks.** Click the relief valve PSV-601 on the drawing, type 19 under "Set at (barg)",
   press Enter, and click "Back". All three breaks are now "Protected", and each names "PSV-601 (set at
   19 barg)". Findings counts 5, which are a weak valve and four unassigned branches.
4. **Review a section.** Choose the Sections tab, and click "Low-pressure outlet". Its card gives a lowest
   rating of 19.6 barg at ESD-601, says that 10 fittings have no rating yet, and lists what's beyond each
   boundary. Click "Mark as reviewed". The card says "Reviewed", and the bar has 37 reviewed.
5. **Export its worksheet.** Click "Worksheet". It shows the section's status, its part of the drawing,
   and tables that begin with its bypass and its three breaks. Click "Download 1 CSV file" to get
   `Worksheet 6. Low-pressure outlet.csv`, or else "Print or save as PDF".

For a review of your own, choose **New**, and then **Blank review**. Click valves with **Mark boundary**,
pipes with **Name section**, and fittings with **Inspect and pin**. **Worksheets** exports every section.

## The rules

### Color and sections

- A boundary goes at a valve, a flange or an insulating joint. Nothing else stops color, not even a
  normally closed valve. Color passes through every junction, and never between pipes that only cross.
- A section's color runs from the pipe where it was named until it meets a boundary or another color. A
  segment that two can reach goes to the one that was named the fewest segments away.
- Every segment is in just one section, or is unassigned, or is out of scope.
- A fitting at a boundary counts in both sections, since it holds back the gas on both sides.

### Bypasses

- A section has an **open bypass** if pipe leads out of it without passing a boundary. The routes along
  which two colors ran into each other are traced, so closing one may bring another to light. A bypass
  with one color all round it isn't traced until the main line beside it has a boundary.
- A line that's drawn as a bypass is still reported once it has a boundary, if it has pipe in two or more
  sections, since opening it would join them.
- Such a line says **"Not checked as a pressure break"** wherever it's listed, if its sections have
  different operating pressures and no break is on it. So with boundaries at both HV-505 and HV-506,
  the spool between them has to be named and given a pressure.

### Ratings and set points

- A rating, a set point or an operating pressure is from 0.01 to 1000 barg, with at most two decimals. A
  field that refuses an entry says so.
- A fitting has one rating. A section's **lowest rating** is the lowest that's recorded on its pipe.
  Unrated fittings are counted beside it, since one may be weaker.
- A section has a warning if its lowest rating is below its operating pressure. It has another if the
  weakest fittings that it's open to in other sections are below that pressure. That check runs through
  any number of sections, stops at every boundary, and includes the boundaries at the far ends. It
  doesn't change the lowest rating.
- Only a relief or shutdown valve has a set point, which never counts as a rating or moves a color.

### Pressure breaks

A **break** is a boundary between two sections whose operating pressures are recorded and differ.

Its **pipe at risk** is all that gas would reach from its low side, in any section or none. Gas passes
every fitting that isn't a boundary. It passes boundaries too, except those at a normally closed, control
or relief valve, or at a check valve against its flow. It never enters a section that operates at the
high pressure or more. Every fitting on that pipe is at risk, including the break and those at the ends,
and the **limit** is their lowest rating.

Its **leak** follows the pipe at risk, but stops at every normally closed valve, even one that isn't a
boundary. If the leak reaches a fitting that's rated below the high pressure, the ends included, a
relief valve is **shut off** unless the leak reaches its inlet too.

A break gets the first verdict that fits:

1. It's **Open bypass** if its low section has one.
2. It's **Fully rated** if every fitting at risk is rated at the high pressure or more.
3. It's **Ratings missing** if none is rated below that, but some are unrated.
4. It's **Protected** if it has any of these devices, and only then does it name them all:
   - A shutdown valve is set at or below the limit, and is at the break, or on its high side with no tee
     between.
   - A relief valve is set at or below the limit, has its inlet pipe at risk, and isn't shut off.
   - The vent stack is at risk along a way that has no valve. Flanges and insulating joints aren't
     valves.
5. Otherwise it's **Unprotected,** and is listed first.

A break is on the card and the worksheet of its high section, and of each section with pipe at risk.

### Gaps

- A **gap** is a connected stretch of pipe with no operating pressure, whether it's unassigned, out of
  scope or named. It crosses any boundary but one at a relief valve, where it meets nothing.
- It's "Not checked as a pressure break" if it meets two different operating pressures, or meets any and
  includes named pipe. No other gap is listed, and nor is one that's wholly on a bypass that already
  says so.
- It's listed under "Missing pressures", and on the card and the worksheet of each section that it meets
  or includes. It's called after the sections that it includes, or else after its line.
- A gap changes no status.

### Scope

- Once a section is named, any unassigned branch can be **set aside,** and no other pipe can. That takes
  a reason of up to 200 characters, which isn't blank and loses the spaces at its ends. Bringing the
  branch straight back leaves the review as it was.
- A reason covers just the segments that the branch had then. They're **out of scope** whenever no
  section has them, and color runs into them as into any other pipe.
- Pipe that's out of scope is grayed out, is counted apart in the bar, and has its reason in Findings.
  Beyond a boundary, it's called "Pipe that's out of scope", and not "Unassigned pipe".
- A fitting is out of scope only if all its pipe is, and its card then says so.
- Scope makes no difference to a break, a limit or a gap.

### Sign-offs

Marking a section as reviewed records its pipe, its figures and the unprotected breaks that put it at
risk. Those are the ones on show, and not any that another tab has just recorded. A sign-off that was
saved without figures or breaks counts as marked with those that its review has, on the pipe that was
signed off.

A section gets the first status that fits:

1. It's **Open bypass** if it has one, and can't be marked meanwhile.
2. It's **Not reviewed** if it hasn't been marked.
3. It's **Grown since review** if it has gained pipe since then.
4. It's **Changed since review** if any of these is true, and only then does it say which:
   - Its operating pressure isn't the one that it was marked with.
   - A fitting on its pipe has a new rating that's below the operating pressure, or below the lowest
     rating that it was marked with.
   - It has pipe at risk from an unprotected break, and wasn't marked with one at that fitting.
5. Otherwise it's **Reviewed.** So putting the figures back restores a sign-off, and so does marking the
   section again, even while it has a warning.

The bar counts the pipe of a reviewed section, and the pipe that a grown one had when it was marked. All
other pipe in scope is unreviewed. The review is complete when every section is reviewed and no pipe is
unassigned, though it can still have findings. The page then says "Every pipe reviewed", or "Every pipe
in scope reviewed".

### Findings

The Findings tab counts one for each of these:

- It counts each open bypass, and each boundary that has the same section on both sides.
- It counts each break that's "Unprotected" or "Ratings missing", and each bypass or gap that's listed
  as "Not checked as a pressure break".
- It counts each warning, each unassigned branch, and each section that has grown or changed.

The list of sections flags just those that have a warning, or pipe at risk from an unprotected break.

### Worksheets

- A worksheet has its section's status, figures and pipe. Its tables are the section's bypasses, breaks,
  gaps, concerns, fittings, boundaries and set points, in that order.
- Every worksheet also lists the unassigned pipe, and the pipe that's out of scope with its reasons.
  Each kind has its own tables for the concerns, ratings and set points on it.
- In a CSV file, text that a spreadsheet would run as a formula gets an apostrophe.

### Typing and focus

- A click or a tap on a control records the field that's being typed in, and then acts on what was
  pressed. The card doesn't move until the press has ended.
- A field is also recorded when the page closes or its layout changes. The browser asks before leaving a
  concern that isn't pinned or a reason that's half written, or after a save has failed. A phone may not
  ask.
- A fitting or a pipe that gets the keyboard's focus is brought into view, at the same zoom. If a pipe is
  too long for the frame, its first straight part is. A click doesn't move the drawing.

### Saved reviews

- A saved review names segments by their line and their place in it, and holds a fingerprint of the
  piping. Once a fitting or a tee is added, removed or reordered, older reviews are refused, and aren't
  converted. Moving or rewording things on the drawing is safe.
- A review is checked whenever it's read. Its boundaries, sections, pins and reasons have to be at places
  that can have them, and its pressures and reasons have to follow the rules above. It can't have two
  sections named on one segment, an empty name, two concerns with one id or a segment with two reasons.
- A review in the browser that can't be read stays until someone discards it, even if an earlier version
  of the page left it. Its notice offers its text unaltered as a file, and asks before discarding it.
  Neither touches the review in use.

## Known limits

- **Relief capacity isn't checked.** "Protected" doesn't say that a relief valve or the vent is large
  enough for the flow.
- The rule for leaks misses three things:
  - It misses a weak fitting beyond the first closed valve. If the leak itself reaches none, any relief
    valve on the pipe at risk counts, even with a second closed valve between it and that fitting.
  - It doesn't take an unrated fitting as weak, so rate the closed valves beside a break.
  - It misses any other valve that someone shuts, or that trips, between the weak fitting and the relief
    valve.
- A set point below the operating pressure still protects a break.
- A bypass whose spool is given the low pressure can be "Fully rated".
- A weak fitting that's in no section, and that no break puts at risk, is no finding.
- A section that has both grown and changed says only "Grown since review".
- Pasted text is cut at its limit, and a reason can be one invisible character.
- Printing one worksheet can add blank pages, and a sheet's later pages don't name its section.
- Stet's pages are experimental, and this one has been tried only in Chromium.

## What's proved, and what's only tested

`stet prove` proves the claims for any network of pipes and any review, and `stet test` runs the tests,
some of them in Chromium. The proofs have three limits:

- **They're about what the code works out, and not what you see.** It's only tested that the drawing, the
  cards, Findings, the bar, the paper and the files show it, and that each control asks for the right
  change.
- **They take the station's drawing on trust.** It's only tested that its segments cover its lines and
  join just where the picture shows a joint, that each tag is drawn once, that a boundary has two sides,
  that lines are drawn with the flow, and that its four bypass lines are marked as such.
- **They don't rule out a panic,** though working out the colors and the findings can't loop forever.

| Subject | What's proved | What's only tested |
|-|-|-|
| Color | Color passes and stops as the rules say, and a section has only pipe that's connected to where it was named. In a review that the page accepts, every segment is listed just once. | Tests check which section gets a pipe that two can reach, and how unassigned pipe is grouped into branches. |
| Sections | A section lists just its own bypasses, breaks, gaps, fittings and pins, and each boundary with what's beyond it. Any other fitting is listed with its pins, as unassigned or as out of scope, by the rule. | Tests check the order of concerns, and the pressure that's given beyond a boundary. |
| Bypasses | A section has an open bypass just when the rule says so, and wherever two colors meet, an unbroken route is traced between the pipes where they were named. A bypass with a boundary is reported, and is "Not checked", just when the rules say so. | Tests check that no route is repeated or has a detour, its name, and the valves that a report names or offers. |
| Ratings | The lowest rating and both warnings follow the rules. A set point never changes a color, a lowest rating or a limit. | Tests check the words of warnings and cautions, and the order of their tags. |
| Breaks | The breaks, and each one's pipe at risk, limit, weakest fittings, number unrated, verdict and devices, follow the rules, and the unprotected come first. If a fitting at risk is rated below the high pressure, the break is "Unprotected" or "Open bypass", or names the vent stack or a device that's set no higher than that rating. No relief valve is named while it's shut off. | Tests check how the pipe is followed to a shutdown valve and to the vent stack, and which fittings count as valves. |
| Gaps | All pipe with no operating pressure is in a gap, along with all such pipe that adjoins it. What a gap meets and includes, and whether it's listed, follow the rules. Wherever two different pressures have only a gap between them, that gap or its bypass is "Not checked". | Tests check that a gap is one connected stretch, and is listed just once. |
| Scope | The rules hold for which pipe can be set aside, which is out of scope, and bringing a branch back. Such pipe keeps its reason, which isn't empty or all spaces. | Made-up meetings set branches aside, and cut, join, color and bring them back, against a model that remembers each reason. |
| Sign-offs | The statuses, and whether the review is complete, follow the rules. No section is "Reviewed" with a fitting rated below its operating pressure, or with pipe at risk from an unprotected break, unless its sign-off has those figures or that break. | Made-up meetings check which pipe, figures and breaks a sign-off stores, and what's said to have changed. |
| Worksheets | A worksheet has each break with its verdict, each concern with its tag and words, each fitting's tag, and a row for each bypass and gap. So each break is on the worksheets of both its sections. It has the reason for all pipe that's out of scope, and no such table if there's none. | The CSV files of many made-up reviews are compared with a slow model, and those of one are compared with the paper. Tests measure that all text fits the width of A4 with each tag on one line, and that the picture cuts no writing. |
| Changes | Each change does what was asked, and leaves the rest alone. None leaves a review that the page would refuse, so long as it names the drawing's own pipe and fittings, a set point is for a valve that takes one, and a new section has a name. | Tests check which parts of a concern an edit sets, which fittings can take a boundary, a new section's color, and Undo. |
| Saving | A review is valid only for a drawing with its fingerprint. The page's own code changes the browser's storage only to save the review, or to discard one that it couldn't read. | Tests check that a review reads back as it was, that the fingerprint follows the piping, that just the valid reviews open, and what becomes of an unreadable one. |

The count of findings, the boundaries that divide nothing, a field's refusals and the rules for typing and
focus are only tested. So is the first review above, step by step. How worksheets fall onto pages was only
checked by eye, and that a review outlasts a killed browser was only tried by hand.

## The code

The code is in site/src, and `stet release` writes the site to site/dist.

- rules/ has no vars or views. review.stet is all that's saved, and survey.stet gathers all that follows
  from it, from a file for each subject. sign_offs.stet says when a sign-off stands, unchecked.stet what's
  "Not checked", and guarantees.stet what's proved of the survey as a whole.
- meeting.stet holds the review, and desk.stet what the chair is looking at. pressing.stet makes a field
  wait for a click, leaving.stet looks after what isn't stored yet, and refused.stet what can't be read.
- The views are mostly in diagram/, panel/ and worksheets/. The words that refuse a pressure are in
  site/catalogs/en.json.

The page uses Stet's look, icons, zoomable, panes, sortable, data_table, undo and uploads, and its dialog,
toasts, tabs, menus, tooltips, shortcuts and combobox. The worksheets' tables don't use data_table, since
they're for paper and have nothing to sort or select. A narrow window doesn't use panes, since there the
drawing and the panel scroll as one page.
