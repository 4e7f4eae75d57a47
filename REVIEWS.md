# Reviews

## 2027-01-08, at 7e9ccc2

Three bugs, and none is in the arithmetic. Parties are A, B and C, and A's councilors are A1, A2 and so on.

### What was tried

All of it was on the built page, in Chromium.

- 210 random towns, with meetings, rules, pins, unnamed councilors and seats without a vote, against a separate model that uses a real calendar. The report's shares, ranges and results all agreed, as did the counts of clashes and breaches. No fill and none of 290 exchanges made a fault new or worse, or moved a pin. 92 proposed tables were the best of every table, and 171 kept tables matched the board, with no fault after a reload.
- Double clicks, dragging and trading, Undo, two tabs, full storage, numbers out of range, and names with quotes, markup, formulas or Arabic. Saved copies that were whole, cut short, edited or opened twice. The spreadsheet.
- Five window widths, and PDFs on A4 and Letter, with wide margins, in dark mode and with 101 committees.
- Size. Fill took 1.4 seconds for 126 councilors on 30 committees, 2.6 for 999 on eight committees of 99, and 7 for 630 on 24 committees of 38. In the last, the list of candidates took 6 seconds to open.

### Bugs

**1. A replaced council can be lost for good, though the page has promised that Undo will bring it back.**

- Input: enter a council, and choose File, Load the example town. The question says "Undo can bring it back until this page is closed or reloaded." Press Replace. In a second tab, press Fill vacant seats and then Undo. Go back to the first tab, which was neither closed nor reloaded.
- Right answer: the clerk can get her council back, since she agreed to replace it on that promise. Or else the question tells her what really ends it.
- What it did: Undo is disabled in both tabs, with no notice, and the council is nowhere in the browser's storage. It's also lost in a single tab, after 200 more changes. After 199 it comes back. README.md says "Every change can be undone", and gives neither limit.

**2. A double click removes two of the council's rules, and the report then passes a board that breaks one.**

- Input: strengths are 4 and 2. Planning, Finance, Audit and Works have one seat each, held by A1, A2, B1 and B1. Keep Planning and Finance apart, and then Audit and Works. On the Rules screen, double-click the bin beside "Planning and Finance".
- Right answer: only that pair goes, and the report still says "B1 may not sit on both Audit and Works." A double click on a party's bin removes just one party.
- What it did: both pairs went, with no question or notice, and the report said "None of the council's rules is broken." One Undo brings back only the second pair. The next pair went whether the clicks were 80 or 400 ms apart.

**3. "Add members" is saved after another tab has replaced its party, and the names go to a different one.**

- Input: parties are A and B. Open Add members, choose B and type "Ada". In a second tab, remove B and add a party Z with 3 councilors. In the first tab, press Add.
- Right answer: it's refused. README.md says that a form isn't saved "if another tab has changed what it's about since it opened".
- What it did: the form's Party changed to Z by itself. Ada was saved as one of Z's three, with no notice.

### For the owner to decide

README.md or the code chooses each of these, or leaves it open. Each was tried, and could hurt a clerk.

1. **Should a councilor who moves to a party take one of its unnamed places?** Strengths are 4 and 2, and A4 turns independent. The clerk adds a party with 1 councilor, and moves A4 into it. Its strength becomes 2, and the report works every share from 7 councilors, where there are 6. The warning is a notice that lasts ten seconds. She has to enter the new party with 0.
2. **Should the seats be keepable while one is vacant?** When a seated councilor resigns, the table goes out of date and "Keep the seats as they stand" is refused. That's a likely time for a council to want it.
3. **Should Fill keep a seat for a councilor who isn't named yet?** Strengths are 2 and 2, B2 is unnamed, there are two committees of 2, and everyone is to have a seat. Fill gives B1 both of B's seats and reports success, and Council's rules goes to "1 breach".
4. **Should the Allotment screen point out a bar?** Strengths are 6, 3 and 1, sizes are 3, 3 and 4, and C1 is barred from the third committee. Propose gives C its only seat there, with "nothing to point out", so the council may adopt it. Fill then stops at 9 of 10. With no table it fills all ten fairly.
5. **Should the board say that the only name left sits there without a vote?** Strengths are 2 and 1, and Planning (3) has A1 and A2, with B1 there without a vote. Fill says that no name fits, and "Needs attention" says "Nothing so far". Neither mentions B1.
6. **Should an unreadable council be offered as a file?** After the next change its warning goes, and only the browser's developer tools can reach it.
7. **Does "every result should be shown whole" cover the Balance screen?** In a window 820 px wide, its Result column is wholly out of view until the table is scrolled sideways.
8. **Is the printed allotment good enough when it's long or the margins are wide?** With 30 committees on A4, a row was split, leaving a committee's name on one sheet and its figures on the next. With one-inch margins, the example's fourth party is squeezed to a word or two a line. Nothing is left out.

## 2027-01-08, second review, at 31a396b

Two more bugs, and neither is in the arithmetic. The code is the same as at the review above, so its bugs and questions still stand.

### What was tried

All of it was on the built page, in Chromium, and where the review above didn't look.

- 1,478 small random towns that an exhaustive search could finish with no fault, with meetings, bars and rules, with a table and without. Fill finished every one.
- 1,009 random boards, seated without regard to the rules. Fill stopped short on 377. Each committee that it left was listed, every candidate for it had a warning, and a second Fill changed nothing. On a quarter of the boards the first suggestion was followed until none was left, 415 exchanges in all, and no board came round twice.
- The forms: reordering preferences by mouse and keyboard, bars, meeting times, pasted names, editing in a sorted or searched table, leaving a field half typed, and Undo in a field, a form or a drag.
- Emulated touch: taps, swipes, long presses, a canceled drag, and dragging to a phone's edge.
- Coming back by the Back button after another tab's change, blocked and cleared storage, far time zones, and copies with a byte-order mark or an older or newer version.
- Councils with many parties, up to 50 parties of one.

Not tried: any other browser, a real touch screen, a screen reader or a printer.

### Bugs

**1. A bar that's typed into a member's form is dropped by Save, and the report then passes a board that breaks it.**

- Input: strengths are 4 and 2. Planning (3) has A1, A2 and B1, and Finance (3) has A3, A4 and B2. Under Members, edit A1, and type "Planning" in "May not sit on". Press Tab. The list closes, and the field still reads "Planning", just as "Full name" reads "A1". Press Save.
- Right answer: the bar that the form shows is saved, and the report says "A1 may not sit on Planning." Or else the form says that it hasn't taken it. A bar is a conflict of interest, and the Members table has no column in which she'd see that it's missing.
- What it did: the form closed with no notice, and A1 has no bar. The report says "None of the council's rules is broken." It's the same without the Tab. The bar is kept if she presses Enter, or clicks it in the list.

**2. With many independents, "No fair finish" freezes the page for up to 44 seconds at each change, and again at each reload.**

- Input: 50 independents, each entered as a party of one, as the Parties screen offers. They're M1 to M50, and the committees are K1 to K20, with 15 seats each. There are no meetings, wishes or rules. Press Fill vacant seats. Take M46 off K4. On K1, replace M1 with M46. One seat is now vacant, on K4, where M1 sits already.
- Right answer: the board is redrawn in a second or two, as it was for taking M46 off, which took 1.6 seconds.
- What it did: the replacement froze the page for 44 seconds, and pinning a name then took 29. A reload took 43, since the page opens on Seats, and a reload also ends Undo. The answers were right. With 25 independents and ten committees of 10, each of those steps took 2 to 3 seconds.

### For the owner to decide

1. **Should a name that's typed in full come first in its list?** Joanne Lee has asked for Works, and Anne Lee hasn't. In "Fill a seat on Works", typing "Anne Lee" and Enter seats Joanne Lee. In "May not sit on", "Planning" and Enter bars the member from Planning Appeals, if that committee was entered first.
2. **Should an open page hold on to its council when the browser's site data is cleared?** It turns into the example town at once, with no notice, and Undo doesn't bring the council back. So the clerk has no last chance to save a copy.
3. **Are names that differ only in their spaces the same name?** A repeated name is refused. But "Ann Lee" is accepted again with two spaces, or with a no-break space, as pasted text may have. The two look the same on the board, and each takes one of the party's places.
4. **Should the Rules screen say when it refuses a number?** "At most" 100 or 2.5, "Minutes" 1440, and an emptied "At least" or "Minutes" all go back to the old value with no message. So emptying "At least" leaves that rule on, while "At most" is left empty for no limit.
5. **How large a council should Fill serve?** For 40 parties and 100 committees, the size that README.md times Propose at, it froze the page for 76 and 109 seconds in two towns. It filled both fairly.
