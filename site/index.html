<!doctype html>
<html lang="en-GB">
<head>
  <meta charset="utf-8">
  <meta name="viewport" content="width=device-width, initial-scale=1">
  <title>Getting Ready for Several Appointments</title>
  <meta name="description" content="Merges the leaflets for several hospital tests into one timeline, and spots instructions that cannot all be followed.">
  <link rel="icon" href="icon.svg">
  %SCRIPTS%
  %STYLES%
</head>
<body></body>
</html>
