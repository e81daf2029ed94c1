# Reviews

## 2027-01-08, of 36652e3

I drove the built page in Chromium, by mouse, keys and touch, and read its PDF and CSV files. I tried
odd figures and text, double clicks, two tabs, leaving a half-typed field, replacing a review and
undoing that, and 90 sections with 300 long concerns (about 3 s at worst, and all 90 files arrived).

I also compared the worksheets of 90 random reviews with a model of my own: segments, lowest ratings,
scope, bypasses with a boundary, and 402 pressure breaks. They agreed. None of those reviews had an
open bypass, which I tried only by hand. I didn't try a killed browser, or any other browser.

Each case below starts from the example.

### Bugs

1. **A long link in a concern cuts two columns off the printed worksheet.**
   - Input: pin a concern to HV-308, with Ines as "Action by". Its text is
     `See https://example.com/view?id=`, then `Shared%20Documents%2FAlder%20Fen%2F` six times, then
     `HV308.pdf`. That's a link of 247 characters, as document stores make. Print the worksheets on A4.
   - Right: the Meter runs sheet has all of that text, and each concern's "Action by" and "State". It's
     the record that gets signed, a concern may have 1,000 characters, and the CSV file has it all.
   - Seen: the link stops at the paper's edge, and "Action by" and "State" are gone **for all three
     concerns** on that sheet. So it doesn't say who has to replace the weak valve, or which concerns
     are closed. All six sheets also shrink to about two thirds of their size. Nothing warns of it.
2. **A reason that shows nothing is accepted** (minor).
   - Input: set Odorant injection aside, and paste just a left-to-right mark (U+200E) as the reason.
     U+00AD, U+2800 and U+3164 are accepted too.
   - Right: it's refused, as U+200B and U+00A0 are. README.md says that a reason isn't blank, and that
     pipe that's out of scope always has its reason.
   - Seen: the branch goes out of scope, with no reason to read in Findings or on the worksheets.
3. **A pressure that's out of range is refused without saying why** (minor).
   - Input: enter 7000, as for kPa, or 0 as the rating of HV-301.
   - Right: "Enter a pressure above 0 and up to 1000 barg.", which the field has for just this case.
   - Seen: "This isn't valid." The recorded figure is rightly left alone.

### For the owner to decide

These follow README.md, but could mislead a meeting. The worst is first.

1. **Should two pressures with a gap between them be a finding, on any line?** Only a bypass line says
   "Not checked as a pressure break". Mark HV-506, and PCV-502 is "Unprotected": 70 barg against a
   valve rated 19.6. Mark HV-504 too, and set aside the spool G-502.5 that this leaves. That break is
   gone from Findings, and no finding takes its place. With the other branches set aside and the
   sections marked, the page says "Every pipe in scope reviewed". Before there was a scope, the spool
   would have stayed a finding.
2. **Should a section with no operating pressure be a finding?** Mark HV-506, and clear Regulator
   inlet's pressure. All three breaks go, two of them unprotected, and the bypass doesn't say "Not
   checked". The section can still be marked, and the review completed.
3. **Should a relief valve count from behind a normally closed valve?** Mark HV-505, rate HV-506 at
   19.6, and set PSV-601 at 19. HV-505 is "Protected by PSV-601". But HV-506 is normally closed, and
   lies between them, so a leak at HV-505 would put 70 barg on it with no way to the relief valve.
4. **Should a weak fitting that's out of scope be a finding?** Rate TK-201 at 2, and set its drain
   branch aside. Findings doesn't mention a 2 barg tank that's one valve away from 70 barg.
5. **Should a new concern, or a cleared rating, undo a sign-off?** Pin "Shell is cracked" to F-201, or
   clear F-202's rating, which was the lowest. Filters stays "Reviewed", and in the second case its
   lowest rating goes up from 79.5 to 85.
6. **Should an old reason come back unasked?** Set Odorant injection aside, name it as a section, and
   remove that section. The pipe is out of scope again, and the message about the removal doesn't say
   so. While it's a section, there's no "Bring back" to drop the reason.
7. **Should pins that are out of scope have their own headings?** They're listed as on "unassigned
   pipe", even on a sheet that says "Unassigned in station: None". The fitting's card says "It isn't in
   any section yet.", and not that it's out of scope.

## 2027-01-08, of 1de920e

A second look at the same code, in Chromium, where the first didn't go. Its items all still stand, and
aren't repeated. I found no wrong answer and no lost saved work, just two minor bugs.

- **Open bypasses:** 200 random reviews, with 1,036 open bypasses, agreed with a model of my own on
  each segment's section, which sections are joined, each route's name and valves, the worksheets'
  statuses and rows, and the warnings of weaker pipe beyond.
- **Saved work:** a killed browser kept a change that was made under a second earlier. In eight runs of
  220 random clicks and keys, undoing everything gave the example, and redoing it or reloading gave
  the last review. I also tried the Back button after another tab's change, and a file with a
  byte-order mark.
- **Input and output:** pressures typed in five languages' settings, control characters, non-Latin
  names, names that can't be a file's, editing a sorted table, a click at every point of every pipe,
  and printing in dark mode and from a phone's width.

I had no other browser, no real phone and no spreadsheet program. Each case starts from the example.

### Bugs

1. **A click is lost if it records a figure that adds a warning or a break** (minor).
   - Input: open Meter runs, type 50 under "Operates at", and without pressing Enter, click "Closed"
     on the HV-308 concern. Or open Preheater, type 50 as HV-401's rating, and click the link "E-401".
   - Right: the figure is recorded, and the concern is closed or the fitting's card opens. README.md
     says that a click elsewhere records a field, and with 90 in place of 50 the link does open.
   - Seen: the figure is recorded, the card's contents jump, and the click does nothing. The concern
     stays open, and in a window of 1440 by 900 it has moved out of sight, so that's easy to miss. A
     tap on such a link is lost too.
2. **Printing one worksheet can add blank pages** (minor).
   - Input: open Low-pressure outlet, press "Worksheet", and print on A4 from a window of 1440 by 900.
     Or show Findings, press "Worksheets", choose "1. Station inlet", and print.
   - Right: two pages in the first case and one in the second, which is all that those sheets fill.
   - Seen: three pages and two, and the last is blank. From a window 800 wide, the second case gives
     three pages. The example's full set has ten pages at either width.

### For the owner to decide

These follow README.md, or it's silent on them, but they could mislead a meeting. The worst is first.

1. **Should a bypass's verdict hang on the pressure that's given to its spool?** Mark HV-505 and
   HV-506, name G-503.2, and rate both valves at 100. With the spool at 70, HV-506 is "Unprotected".
   With it at 16, which is as fair a figure for pipe between two closed valves, the bypass's only
   break is "Fully rated", and it's no finding. Either way, using it puts 70 barg on a valve rated 19.6.
2. **Should gaining pipe hide a changed figure?** Change Filters' operating pressure to 75. It's
   "Changed since review", and the bar has 7 reviewed. Now lift the boundary at HV-205. The bar goes
   back up to 21 reviewed, and the card and the worksheet speak only of growth. So the chair looks
   at three drain segments, marks the section again, and has accepted 75 barg without being told.
3. **Should a break that's "Open bypass" undo the sign-offs downstream?** Mark HV-506, set PSV-601 at
   19, name Boiler fuel gas with a pressure of 16, and mark it as reviewed. Lift HV-506. Its pipe is
   now at risk from two breaks with an open bypass, which its card lists. But it stays "Reviewed", with
   no flag in the list of sections. A break that's only "Unprotected" would undo the sign-off.
4. **Should a concern that's typed but not pinned be mentioned before it's left out?** Type one at
   E-401, and press "Back". Preheater's card says "None yet", and it can be marked, exported and saved
   without a word. "New" then asks, but says "To keep them, save it to a file first." The file doesn't
   have that text, and Undo doesn't bring it back.
5. **Should pasted text that's too long be refused, and not cut?** A reason keeps its first 200
   characters and a concern its first 1,000, and the page doesn't say so. A reason that ended "See
   report OD-114, except HV-601." was stored ending "See repo". The concern's field gives no limit.
6. **Should a set point below the operating pressure protect a break?** Mark HV-506, and set PSV-601 at
   1.9, a slip for 19. All three breaks are "Protected" by a valve that would always be open at 16 barg.
7. **Should 0 barg be allowed as an operating pressure?** That's the vent header's, and it's refused.
   Left blank, the header has no breaks. At 0.01 it has three, at HV-306, HV-307 and PSV-601.
8. **Should every printed page name its section?** On A4, Filters' second page has one row of a table
   and the lines to sign. It has no section, drawing or page number to say what's being signed.
9. **Should a list in a concern reach the CSV file as it was typed?** Each line that starts with "-" or
   "+" and goes on in words gets an apostrophe, and not just the first line.
