# Reviews

## 9 January 2027, of c3a82d9

Below, today is Monday 7 June 2027, in London, and dates are in that June. Unless it says otherwise, she has
confirmed 30 minutes and 10:30 pm to 7:00 am, can get up, and has an adult for every ride and stay.

### What I tried

I read the page's code and its claims, and drove it in Chromium.

- About 1,050 random sets of two to four appointments, some with copies, in six time zones and mostly around
  a change of the clocks. In all 435 plans, the restrictions, drinks, meals and visits had the times that a
  separate model gave, on the page and in the calendar file. None of 1,023 plans for one appointment lost a
  restriction or changed an answer. None of 377 orders that "would work" was referred once it was taken.
- Ten tests with up to 12 lines each, reaching a week each way. The slowest referral took under 6 seconds.
- Typing a key at a time, editing a copy after removing a line, doing things twice, Undo, full storage, the
  print layout and a phone's width.

### Bugs

Both are small. I saw no instruction at a wrong time.

**1. A plan can rest on a journey and sleep that she was never asked about.**

- **Input:** with nothing saved, enter a bone density scan at 9:45 am on the 15th, and press "Continue". She
  lives 3 hours away, sleeps from 10:30 pm to 7:00 am, and can't get up.
- **Right answer:** a question, and then a referral, since she'd have to leave at 6:35 am. README.md says "No
  plan rests on a journey or sleeping hours that mattered and that you were never asked about."
- **What it did:** it asked nothing, and gave a plan with "Nothing clashes". "About you" says "There is nothing
  that you have to answer", has no question on the journey, and says that she can skip the one on sleep. If she
  says there anyway that she can't get up, it asks for her journey and refers her.

**2. The plan for one appointment can leave out another trip to the hospital with no warning on its day.**

- **Input A:** a bone density scan at 10:00 am on the 16th, and an eye exam at 11:00 am on the 17th. Her copy of
  the eye leaflet adds "No caffeine" from 3 days to 2 days before. Press "Just this one" beside the eye exam.
- **Input B:** a bone density scan at 12:30 am on the 14th, and a colonoscopy at 2:00 pm on the 15th. Press
  "Just this one" beside the colonoscopy.
- **Right answer:** a warning that names the scan, on the 16th in A and on the 13th in B. README.md says that it
  "leaves out a separate trip to the hospital, and warns of that on the day", and that "a day that has more in
  your whole plan says so and names the appointment".
- **What it did:** in A, it says that it covers the 14th to the 17th, skips the 16th, and never names the scan.
  In B, the 13th has its chart and no warning, though the whole plan has "Leave home" at 11:50 pm that day. Only
  the 14th warns.

### For the owner to decide

I saw each of these. They may be deliberate, but could hurt someone.

1. **Should ticking a test again bring back what unticking dropped?** Save a 12 hour fast for a blood test, and
   click its tile twice. The date, the time and the copy are gone, and Undo says "That can't be undone". Once she
   retypes the time, her plan has the sample's 10 hours. Undo is also refused if she presses "Start again" and
   then opens an example.
2. **Should a plan for one appointment show part of a bowel preparation?** With an eye exam at 1:00 pm on the
   14th and a colonoscopy at 2:00 pm on the 15th, the eye exam's sheet and calendar file have the first litre.
   They don't have the second, or the colonoscopy's time, and no day warns of more. The sheet doesn't list blood
   thinners, iron or water tablets. Nor does the sheet for a bone scan at 1:00 pm on the 15th, which has "Check
   in for your colonoscopy".
3. **Should its calendar file warn of what's left out?** With a bone scan at 10:00 am on the 14th and that
   colonoscopy, the colonoscopy's sheet names the scan, and its file doesn't.
4. **Should an unlikely copy get a warning?** "Nothing to drink" from 2 days before a bone scan, as when 2 is
   typed in the wrong box, gets a plan with none. So does a second litre that's due 4 hours after the colonoscopy.
5. **Should two fasts with a short gap count as one?** An abdominal ultrasound at 9:00 am and a gastroscopy at
   3:45 pm mean no food from 3:00 am to 5:15 pm, but for 15 minutes as the scan ends. There's no warning.
6. **Should taking an order remind her to recount a clock time?** A copy's "from midnight" moves with its test.
   The form says so, but the order only says "These times fit your leaflets".
7. **Should a past problem hide the order for a future one?** With clashing ultrasounds on the 1st, barium on the
   15th and a bone scan on the 16th, she gets no order, and isn't told that she can untick the ultrasounds.
8. **Should she be told to untick a test whose wait is still running?** With barium on the 4th, an abdominal
   ultrasound on the 5th and a bone scan on the 15th, she's told that she can untick the first two. If the scan
   is then brought forward to the 9th, she gets "Nothing clashes", five days after barium.
9. **Should a ride be asked about again when only the time changes?** An adult who would take her home from a
   9:00 am eye exam is still taken to come when it moves to 4:00 pm.
