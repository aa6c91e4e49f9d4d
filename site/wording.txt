# answers.stet
ride
Enter the date and time.
Enter the date.
Check the year. That is more than two years from today.
Enter the time.

# app.stet
Getting Ready
Steps
step
Apart from what you have copied in, the leaflets here are samples, and this is not medical advice.
The leaflets here are samples, and this is not medical advice.
If your hospital's leaflet or its staff say something different, follow them. What you enter stays in this browser.
This is an example.
Change anything you like: it isn't saved.
Leave the example
Your times for going to bed and getting up are the same, so we can't tell when you sleep.
Say when I sleep
You won't be able to drive to your {}, so we need to know how you will get there.
Say how I will get there
You won't be able to drive after an appointment, so we need to know how you will get home.
Say how I will get home
You will be sedated for your {}, so we need to know whether an adult will stay with you afterwards.
Say whether an adult will stay
Some of your preparation or travel falls when you may be asleep, so we need you to confirm your sleeping hours.
Your plan depends on when you will be travelling, so we need you to confirm how long your journey takes.
Say how long my journey takes
One more question
First, your appointments
Each one needs its date and time before anything can be checked.
Enter my appointments

# desk.stet
my {} at {}
I am ringing about {}.
No other time would help with {}. What should I do about it?
Can the hospital help me get home, or should I rebook for a day when I have help?
Can the hospital help, or should I rebook for a day when I have someone to stay with me?
{}, but {}.
I have to check in for my {} at {}, but my {} runs until {}.
{}, but I will be having my {} {}.
{} says to wait {} after a test with {}, and my {} is closer than that.
{}, but I can't get up then.
{}, but I can't be up then.
I would be {} {} my {}, but {}.
I have no adult to stay with me after my {}, but {} says “{}” {}.
my
{} says “{}” {}
I can't follow all of this. What should I do?
my {} to {}
, then
The order would be {}.
Could you move {}?{} If not, what should I do?

# draft.stet
Fill in every box. Put 0 for none.
Use whole numbers, such as 1 hour and 30 minutes.
The test has to take from 5 minutes to 8 hours.
Checking in can be up to 2 hours before.
This can be up to 7 days.
This line has to end after it begins.
The second litre can't begin before the first ends.
before the test starts
after the test ends

# examples.stet
Two leaflets disagree
One test spoils another
Three tests that fit

# explanations.stet
Two lines of your copy clash
Two appointments overlap
A step falls during its own test
A step falls during another test
Your {} comes too soon before your {}
You would be travelling when you have to be at home
You would be between appointments when you have to be at home
A step falls while you are asleep
You would be out while you are asleep
You need an adult to stay with you after your {}
An adult must stay
An appointment falls when you have to be at home
One leaflet says to eat, and another says not to
One leaflet says to drink, and another says not to
The bowel preparation clashes with another leaflet
You need another way to get to your {}
You need another way home from your {}
{} says “{}” {}. That is {}.
With checking in, the {} runs {}.
The {} itself runs {}.
Wait after the {}
{} says to wait {} after a test with {}. {}. After the {}, that means waiting until {}.
I sleep from {} to {}, and can't get up in between.
Asleep
I have no adult to stay with me until {}.
Nobody with me

# index.html
<!doctype html>
<html lang="en-GB">
<head>
<meta charset="utf-8">
<meta name="viewport" content="width=device-width, initial-scale=1">
<title>Getting Ready for Several Appointments</title>
<meta name="description" content="Merges the leaflets for several hospital tests into one timeline, and spots instructions that cannot all be followed.">
<link rel="icon" href="icon.svg">
%SCRIPTS%
%STYLES%
</head>
<body></body>
</html>

# leaflet_names.stet
{} leaflet
{} leaflet (your copy)
your
the {} leaflet
{} copy of the {} leaflet
its leaflet
my copy of its leaflet
{} sample leaflet
the sample {} leaflet

# patient.stet
answers

# reminders.stet
BEGIN:VCALENDAR
VERSION:2.0
PRODID:-//Getting Ready//Plan//EN
END:VCALENDAR
UID:
Check in for your {}
BEGIN:VEVENT
UID:{}-{}@getting-ready
DTSTAMP:{}
DTSTART:{}
DTEND:{}
SUMMARY:{}
DESCRIPTION:{} {} Ask staff about your medicines.
BEGIN:VALARM
ACTION:DISPLAY
DESCRIPTION:{}
TRIGGER:PT0M
END:VALARM
END:VEVENT
This is from a sample leaflet.
This is from your copy.
Any leaflet here that is not your copy is a sample.
{}\r\n
{}\r\n{}

# rides.stet
coming in with an adult
coming in on my own
driving myself in
going home with an adult
going home on my own
driving myself home
for
after
Leave home with an adult
Leave home by taxi, bus or on foot
Leave home
Go home with an adult
Go home by taxi, bus or on foot
Go home
for a journey of {}

# rules/leaflets.stet
Fasting blood test
fasting blood test
Abdominal ultrasound
abdominal ultrasound
Pelvic ultrasound
pelvic ultrasound
CT scan with contrast
CT scan
Barium meal
barium meal
Bone density scan
bone density scan
Gastroscopy
gastroscopy
Colonoscopy
colonoscopy
Exercise ECG
exercise ECG
Dilated eye exam
eye exam
Eat a light meal, such as white toast
Drink {} of water
Drink plenty of water to clear the dye
Drink plenty of water to clear the barium
Drink the first litre of bowel preparation
Drink the second litre of bowel preparation
{} ml
litre
litres
{}.{} litres
Eat only low-fibre food, such as white bread, eggs, fish and white rice
Do not eat anything, even sweets or gum
Have no tea, coffee, cola or energy drinks
Drink only clear fluids, such as water or pale squash, with no milk, tea, coffee, cola or energy drinks
Drink only plain water
Do not drink anything, even water
Do not empty your bladder
Stay at home, close to a toilet
Do not drive or cycle, as your sight will be blurred
Do not drive or cycle at all, do not travel alone, and have an adult stay with you
Be at the hospital
barium
contrast dye
sedation
a camera in the gut
hard exercise
eye drops
The barium drink breaks the fast
Contrast dye can change blood results
Hard exercise can change blood results
Barium in the gut blocks the sound waves
The air that it leaves behind blocks the sound waves
Barium in the gut leaves streaks on the pictures
Swallowing barium is not safe soon after sedation
Barium makes bones look denser than they are
Contrast dye makes bones look denser than they are
Barium coats the stomach and hides it from the camera
One sedation has to wear off before the next
Barium coats the bowel and hides it from the camera
The treadmill is not safe soon after sedation
The treadmill is not safe with blurred sight
The sight tests need you fully alert
insulin or tablets for diabetes
blood thinners
heart or blood pressure medicines
water tablets
iron tablets
calcium supplements
drops for glaucoma

# rules/limits.stet
Food
You can eat as usual
Drink
You can drink as usual
Toilet
You can use the toilet
At home
You can go out
Travel
You can drive and travel as usual
Low-fibre food only
No food
No caffeine
Clear fluids only (no caffeine)
Water only
Nothing to drink
Keep your bladder full
Stay at home
No driving
No driving, and no travelling alone

# side.stet
Your answer

# stated_journey.stet
With an assumed journey of {}
We have assumed that your journey takes {}.
my journey
a journey that long
My journey for the {} takes {}
{}, I would be out for the {} {}
I would be waiting between my {} and my {} {}
With my journey
{}, the {} runs {}
for the {} I would be out {}.
between the {} and the {} I would not have an hour at home. I would be waiting {}.
Your answer
Assumed by this page
Away from home
My journey takes {}, so {}
With a journey of {}
{} and checking in, the {} runs {}.
I would be {} {} the {}, at about {}
{}, if the assumed journey is right.

# stay.stet
will_adult_stay
stay_hours

# steps.stet
Appointments
About you
Your plan
step
?step={}
main
top

# style.css
@import "stet/look"
--font-heading: "Iowan Old Style", Charter, Georgia, "Liberation Serif", serif
[class*="test-"]
[class*="topic-"]
button, .masthead nav, .actions, .panel > footer, [role="tablist"], .toasts

# undo.stet
Your {} has been removed.
Your {} uses the sample leaflet again.
Your appointments have their new times.
Your answers have been cleared.
Undo
That can't be undone, as your answers have changed since.

# views/appointments.stet
time
date
Which appointments do you have?
Your appointments
When are they?
Start again
Continue
Using your copy
My leaflet is different: {}
My leaflet is different
Use the sample again: {}
differs-{}
Use the sample again
Date
Date of {}
Time
Time of {}
. This is in the past.

# views/chart.css
content: ""

# views/booking_list.stet
Just this one: {}
Just this one

# views/chart.stet
Asleep

# views/day_chart.stet
To do
Hospital
{} at {}
{} by {}
You are usually asleep

# views/leaflet.stet
Read leaflet: {}
Read leaflet
{} leaflet
Close
For staff to compare with the leaflets that were sent
Your copy.
Sample leaflet.
Allow {} for the test.
What to do
The waits between tests, and the medicines to ask about, stay the sample's.
A fast adds one more to ask about.
Other tests
Wait {} after a test with {}. {}.
Medicines
or
Ask the department for advice if you use {}.
Ask too if you use {}, because your copy has a fast.

# views/leaflet_form.stet
.leaflet-form [aria-invalid=true]
line-{}
Copy your {} leaflet
Copy what your leaflet says, and not what suits you.
For a clock time, such as “from midnight”, count the hours to your test, and count them again if it moves. For “until the test is over”, put 0 after the test ends.
The waits between tests, and the medicines to ask about, stay the sample's.
A fast adds one more to ask about.
Another line
Add this line
A leaflet can have up to {} lines besides the visit.
Cancel
Save my leaflet
Check this against your leaflet. If it says the same, you can still save.
Drink water
Be at the hospital
The test takes
Check in
How much
Line {}: how much
From the end of the test
From
Line {} from
Until
Line {} until
You can change its times, but you can't remove this line.
Remove line {}: {}
Remove
{}: before or after
days
hours
minutes
numeric
off

# views/medicines.stet
Your medicines
Nothing here is an instruction about the medicines you already use, not even “No food” or “Nothing to drink”. If a dose falls in one of those times, ask the department what to do.
Ask before the day if you use:
because your copy has a fast

# views/orders.css
.orders :global([role="tabpanel"])

# views/orders.stet
An order that would work
An order that would help
Orders
Option {}
Even at these times, your journey or your ride home would still need sorting out.
Even at these times, you would still need an adult to stay with you.
These times fit your leaflets, but only the desk knows which are free. Your appointments stand until the desk changes them.
Time has passed since these were suggested, and they may now be too soon. Unless the desk has agreed to them, get new ones.
Suggest new times
The desk agreed to these times
Instead of {}
An adult would have to stay with you until {}.
Move
Keep
An adult would have to take you {}.
You could not drive {}.

# views/plan.stet
Nothing clashes
Your plan for your {}
Your plan
Here is your leaflet, with its times worked out.
Your {} leaflets are merged into one timeline. Where two restrictions overlap, the stricter one is shown.
If a test runs late, so does everything that is timed from its end.
Print my plan
Add to my calendar
Show everything
Your appointments
This appointment
You have {}.
other appointment
other appointments
This is only the part of your plan {}.
Another leaflet applies then too. Where two restrictions overlap, the stricter one is shown.
getting-ready.ics
Open the file to add its reminders. If an appointment moves, delete them and add them again.
The clocks change during this plan. Its times allow for that, so follow them as they are written.
your {} at {}
Your whole plan has more on this day, for {}. Follow that too.
Still in force:

# views/problem.stet
none

# views/questions.stet
waking
ride-{}-{}-escort
stay-{}-true
About you
We only ask what makes a difference to these appointments.
There is nothing that you have to answer. These appointments need nothing at night or on the way, and you can get home as you like.
Check my appointments
Some of your preparation or travel falls when you may be asleep. Its times can't be changed to suit you, but we can tell you when to set an alarm.
You can skip this, as you have nothing to do at night or in the hours shown here. If you sleep by day, tell us when.
Your sleep
I go to bed at
I get up at
Choose two different times.
I can get up in the night if I have to
Your journey
An instruction or your sleep could fall while you are on your way, so we need to know when you will be travelling.
Getting to the hospital takes
An adult will take me there
An adult will take me home
On my own, by taxi, bus or on foot
I will drive myself
How will you get to your {}, leaving at about {}?
How will you get home after your {}, at about {}?
{} says: “{}”, {}.
Your ride {}
Choose how you will get {}.
Someone to stay with you
After your {}, will an adult stay with you until {}?
Yes, an adult will stay with me
No, nobody can stay until then
Choose whether an adult will stay with you.

# views/referral.stet
thing needs
things need
sorting out
Ring the booking desk first
These instructions can't all be followed. Please don't choose between them yourself. That is for staff to decide.
Why, in detail
Confirm that before you ring, as it could change what you need to ask.
Say how long my journey takes
Check your copy of the {} leaflet.
Its lines clash with each other, or with the test itself. If it says just what the leaflet that you were sent says, ring the desk.
Check my copy: {}
Check my copy
your {} at {}
is over. You can untick it to plan the rest.
are over. You can untick them to plan the rest.
Change my appointments
\n\n
Copied.
This browser wouldn't copy it.
What to say to the desk
Print
Copy the question

# views/right_now.stet
Everything in this plan is now in the past.
Right now, at {}
by {}
Nothing is restricted just now.
Your next step is at {}.
If you have missed a step, ring the department before you go.

# views/timeline.css
content: ""

# views/timeline.stet
Already
from {},
“{}”, {}. The stricter rule comes first.
This begins while you are usually asleep.
End of “{}”.
{}by {}
This falls in your sleeping hours, so set an alarm.
You will be away from home, so take it with you.
Check in for your {}
It starts at {} and should be over by {}.
Set an alarm for this.
“{}” still applies.
and be back by about {}

# views/welcome.css
content: ""

# views/welcome.stet
Several tests, several leaflets, one plan
Tell us what you are booked for. We merge the leaflets into one timeline to print, or give you the exact question to ask if they can't all be followed.
Examples
See an example:
Do not eat anything
Drink 1 litre of water
Do not drink anything

# warnings.stet
Together, your leaflets mean {} for {}, from {}. That is longer than any one of them asks, so check with the department if you are frail, pregnant or have diabetes.
{} has a gap for {}, which ends at {}. Check your leaflet or ask the department first.
Your copy has a gap for {}, {}.

# words.stet
Monday
Tuesday
Wednesday
Thursday
Friday
Saturday
Sunday
midnight
12 noon
am
pm
before
after
{} ({} the clocks go back)
at the start of
on
from {} to {}
, then {}
until {}{}
{} days
hour
hours
minute
minutes
the start of the test
the end of the test
the test starts
the test is over
from {} until {}
{} before
{} after
and
