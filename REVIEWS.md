# Reviews

## 9 January 2027, of c3a82d9

Below, today is Monday 7 June 2027, in London, and dates are in that June. Unless it says otherwise, she has
confirmed 30 minutes and 10:30 pm to 7:00 am, can get up, and has an adult for every ride and stay.

### What I tried

I read the page's code and its claims, and drove it in Chromium.

- About 1,050 random sets of two to four appointments, some with copies, in six time zones and mostly around
  a change of the clocks. In all 435 plans, the restrictions, drinks, meals and visits had the times that a
  separate model gave, on the page and in the calendar file. None of 1,023 plans for one appointment lost a
  restriction or changed an answer. None of 377 orders that "would work" was referred once it was taken.
- Ten tests with up to 12 lines each, reaching a week each way. The slowest referral took under 6 seconds.
- Typing a key at a time, editing a copy after removing a line, doing things twice, Undo, full storage, the
  print layout and a phone's width.

### Bugs

Both are small. I saw no instruction at a wrong time.

**1. A plan can rest on a journey and sleep that she was never asked about.**

- **Input:** with nothing saved, enter a bone density scan at 9:45 am on the 15th, and press "Continue". She
  lives 3 hours away, sleeps from 10:30 pm to 7:00 am, and can't get up.
- **Right answer:** a question, and then a referral, since she'd have to leave at 6:35 am. README.md says "No
  plan rests on a journey or sleeping hours that mattered and that you were never asked about."
- **What it did:** it asked nothing, and gave a plan with "Nothing clashes". "About you" says "There is nothing
  that you have to answer", has no question on the journey, and says that she can skip the one on sleep. If she
  says there anyway that she can't get up, it asks for her journey and refers her.

**2. The plan for one appointment can leave out another trip to the hospital with no warning on its day.**

- **Input A:** a bone density scan at 10:00 am on the 16th, and an eye exam at 11:00 am on the 17th. Her copy of
  the eye leaflet adds "No caffeine" from 3 days to 2 days before. Press "Just this one" beside the eye exam.
- **Input B:** a bone density scan at 12:30 am on the 14th, and a colonoscopy at 2:00 pm on the 15th. Press
  "Just this one" beside the colonoscopy.
- **Right answer:** a warning that names the scan, on the 16th in A and on the 13th in B. README.md says that it
  "leaves out a separate trip to the hospital, and warns of that on the day", and that "a day that has more in
  your whole plan says so and names the appointment".
- **What it did:** in A, it says that it covers the 14th to the 17th, skips the 16th, and never names the scan.
  In B, the 13th has its chart and no warning, though the whole plan has "Leave home" at 11:50 pm that day. Only
  the 14th warns.

### For the owner to decide

I saw each of these. They may be deliberate, but could hurt someone.

1. **Should ticking a test again bring back what unticking dropped?** Save a 12 hour fast for a blood test, and
   click its tile twice. The date, the time and the copy are gone, and Undo says "That can't be undone". Once she
   retypes the time, her plan has the sample's 10 hours. Undo is also refused if she presses "Start again" and
   then opens an example.
2. **Should a plan for one appointment show part of a bowel preparation?** With an eye exam at 1:00 pm on the
   14th and a colonoscopy at 2:00 pm on the 15th, the eye exam's sheet and calendar file have the first litre.
   They don't have the second, or the colonoscopy's time, and no day warns of more. The sheet doesn't list blood
   thinners, iron or water tablets. Nor does the sheet for a bone scan at 1:00 pm on the 15th, which has "Check
   in for your colonoscopy".
3. **Should its calendar file warn of what's left out?** With a bone scan at 10:00 am on the 14th and that
   colonoscopy, the colonoscopy's sheet names the scan, and its file doesn't.
4. **Should an unlikely copy get a warning?** "Nothing to drink" from 2 days before a bone scan, as when 2 is
   typed in the wrong box, gets a plan with none. So does a second litre that's due 4 hours after the colonoscopy.
5. **Should two fasts with a short gap count as one?** An abdominal ultrasound at 9:00 am and a gastroscopy at
   3:45 pm mean no food from 3:00 am to 5:15 pm, but for 15 minutes as the scan ends. There's no warning.
6. **Should taking an order remind her to recount a clock time?** A copy's "from midnight" moves with its test.
   The form says so, but the order only says "These times fit your leaflets".
7. **Should a past problem hide the order for a future one?** With clashing ultrasounds on the 1st, barium on the
   15th and a bone scan on the 16th, she gets no order, and isn't told that she can untick the ultrasounds.
8. **Should she be told to untick a test whose wait is still running?** With barium on the 4th, an abdominal
   ultrasound on the 5th and a bone scan on the 15th, she's told that she can untick the first two. If the scan
   is then brought forward to the 9th, she gets "Nothing clashes", five days after barium.
9. **Should a ride be asked about again when only the time changes?** An adult who would take her home from a
   9:00 am eye exam is still taken to come when it moves to 4:00 pm.

## 9 January 2027, a second look, of c8d83a3

The code is as it was above, and so are the dates and her answers. That review's findings aren't repeated.

### What I tried

I read the page's code and the earlier tickets, and drove the released page in Chromium.

- About 890 random sets of one to seven appointments, with varied sleep, journeys, rides and stays. I took 568
  orders. Each was what the desk was asked for and what got saved, Undo put the old times back, and none that
  "would work" was then referred. No page took over 4 seconds.
- About 5,500 random clicks and entries across two tabs, with odd dates and numbers. Nothing panicked.
- Going Back to the page after another tab had changed it, changing the time zone while it was open, the first
  version's saved answers, saved answers cut short, and storage that's blocked.
- Double clicks on "Continue", "Start again", "Remove" and "Save my leaflet" at 11 window sizes, printing in dark
  mode, and a small phone held both ways.
- What the page says about alarms, "Right now" during a visit, and copies with longer fasts and longer drinking.

### Bugs

Both are small. I saw no instruction at a wrong time, and no lost data.

**1. An appointment in her sleep can get no word of an alarm.**

- **Input:** with nothing saved, enter a fasting blood test at 7:00 am on the 15th, and press "Continue". Say that
  she gets up at 8:00 am, and press "Check my appointments". It's the same at 11:00 am for someone who sleeps
  from 8:00 am to 4:00 pm.
- **Right answer:** the plan tells her to set an alarm. It asked for her hours by saying "we can tell you when to
  set an alarm", and she has to check in 70 minutes before she wakes.
- **What it did:** the plan has "Check in" at 6:50 am, and never mentions an alarm. The calendar's only alarm that
  morning rings at 6:50 am, when she should already be there. If she adds an eye exam on the 24th, the same
  blood test gets "Leave home" and "Set an alarm for this."

**2. A referral gives a journey that she was never asked about as "Your answer".**

- **Input:** with nothing saved, enter a bone density scan at 2:20 pm on the 14th and a colonoscopy at 9:00 am on
  the 15th, and press "Your plan".
- **Right answer:** an earlier ticket wants the referral at once, but it mustn't call the page's guess her answer.
  It should say that 30 minutes is a guess, or ask.
- **What it did:** its only problem has "My journey takes 30 minutes" under "Your answer", and she's to tell the
  desk so. Nothing says that it's a guess. If she lives 15 minutes away nothing clashes, and she rebooks for no
  reason. If she lives an hour away, she takes the 2:00 pm that "would work", is only then asked, and is referred
  again.

### For the owner to decide

I saw each of these. They may be deliberate, but could hurt someone.

1. **Should barium be allowed inside a longer fast?** A barium meal is at 6:00 pm on the 14th, and a blood test at
   7:30 am on the 15th. Her copy has "No food" and "Water only" from 14 hours before, which is 5:30 pm. She gets
   "Nothing clashes", since the wait stays the sample's 10 hours. Yet that leaflet's reason for the wait is "The
   barium drink breaks the fast".
2. **Should a gap in a copy give an all clear?** For a colonoscopy at 2:00 pm on the 15th, she moves "No food" to
   20 hours before, and leaves the low-fibre line alone. At 2:00 pm on the 14th the plan says "You can eat as
   usual", six hours before the first litre, with no warning.
3. **Should "Right now" show leaving home and checking in while they're due?** With a bone scan at 11:00 am on the
   15th and a blood test at 11:00 am on the 24th, at 10:52 am on the 15th it says "Nothing is restricted just now.
   Your next step is at 1:00 am on Thursday 24 June." At the minute that she should leave home, it also names
   only the step after.
4. **Should drinking plenty for days count as a step in the night?** Her copy of the CT leaflet has "Drink plenty
   of water" for 48 hours afterwards. She's told to set an alarm for it, and the plan has only the first of its
   three days. If she can't get up, she's referred with no order.
5. **Should the calendar ring in her sleep for a fast?** With an abdominal ultrasound at 10:00 am, it has alarms
   for "No food" and "Clear fluids only" at 4:00 am, even if she has said that she can't get up.
6. **Should an example's calendar file say that it's an example?** "Three tests that fit" downloads 18 entries with
   alarms, two of them for bowel preparation. They read just as her own would, and the file has the same name.
7. **Should the page name the time zone that it uses?** A calendar file made in Madrid, for an 11:00 am scan in
   London, has her check in at 9:50 am London time. Every other entry is an hour early too. Only README.md says
   that times are the device's.
