# Reviews

## 2027-01-08, of 36652e3

I drove the built page in Chromium, by mouse, keys and touch, and read its PDF and CSV files. I tried
odd figures and text, double clicks, two tabs, leaving a half-typed field, replacing a review and
undoing that, and 90 sections with 300 long concerns (about 3 s at worst, and all 90 files arrived).

I also compared the worksheets of 90 random reviews with a model of my own: segments, lowest ratings,
scope, bypasses with a boundary, and 402 pressure breaks. They agreed. None of those reviews had an
open bypass, which I tried only by hand. I didn't try a killed browser, or any other browser.

Each case below starts from the example.

### Bugs

1. **A long link in a concern cuts two columns off the printed worksheet.**
   - Input: pin a concern to HV-308, with Ines as "Action by". Its text is
     `See https://example.com/view?id=`, then `Shared%20Documents%2FAlder%20Fen%2F` six times, then
     `HV308.pdf`. That's a link of 247 characters, as document stores make. Print the worksheets on A4.
   - Right: the Meter runs sheet has all of that text, and each concern's "Action by" and "State". It's
     the record that gets signed, a concern may have 1,000 characters, and the CSV file has it all.
   - Seen: the link stops at the paper's edge, and "Action by" and "State" are gone **for all three
     concerns** on that sheet. So it doesn't say who has to replace the weak valve, or which concerns
     are closed. All six sheets also shrink to about two thirds of their size. Nothing warns of it.
2. **A reason that shows nothing is accepted** (minor).
   - Input: set Odorant injection aside, and paste just a left-to-right mark (U+200E) as the reason.
     U+00AD, U+2800 and U+3164 are accepted too.
   - Right: it's refused, as U+200B and U+00A0 are. README.md says that a reason isn't blank, and that
     pipe that's out of scope always has its reason.
   - Seen: the branch goes out of scope, with no reason to read in Findings or on the worksheets.
3. **A pressure that's out of range is refused without saying why** (minor).
   - Input: enter 7000, as for kPa, or 0 as the rating of HV-301.
   - Right: "Enter a pressure above 0 and up to 1000 barg.", which the field has for just this case.
   - Seen: "This isn't valid." The recorded figure is rightly left alone.

### For the owner to decide

These follow README.md, but could mislead a meeting. The worst is first.

1. **Should two pressures with a gap between them be a finding, on any line?** Only a bypass line says
   "Not checked as a pressure break". Mark HV-506, and PCV-502 is "Unprotected": 70 barg against a
   valve rated 19.6. Mark HV-504 too, and set aside the spool G-502.5 that this leaves. That break is
   gone from Findings, and no finding takes its place. With the other branches set aside and the
   sections marked, the page says "Every pipe in scope reviewed". Before there was a scope, the spool
   would have stayed a finding.
2. **Should a section with no operating pressure be a finding?** Mark HV-506, and clear Regulator
   inlet's pressure. All three breaks go, two of them unprotected, and the bypass doesn't say "Not
   checked". The section can still be marked, and the review completed.
3. **Should a relief valve count from behind a normally closed valve?** Mark HV-505, rate HV-506 at
   19.6, and set PSV-601 at 19. HV-505 is "Protected by PSV-601". But HV-506 is normally closed, and
   lies between them, so a leak at HV-505 would put 70 barg on it with no way to the relief valve.
4. **Should a weak fitting that's out of scope be a finding?** Rate TK-201 at 2, and set its drain
   branch aside. Findings doesn't mention a 2 barg tank that's one valve away from 70 barg.
5. **Should a new concern, or a cleared rating, undo a sign-off?** Pin "Shell is cracked" to F-201, or
   clear F-202's rating, which was the lowest. Filters stays "Reviewed", and in the second case its
   lowest rating goes up from 79.5 to 85.
6. **Should an old reason come back unasked?** Set Odorant injection aside, name it as a section, and
   remove that section. The pipe is out of scope again, and the message about the removal doesn't say
   so. While it's a section, there's no "Bring back" to drop the reason.
7. **Should pins that are out of scope have their own headings?** They're listed as on "unassigned
   pipe", even on a sheet that says "Unassigned in station: None". The fitting's card says "It isn't in
   any section yet.", and not that it's out of scope.
