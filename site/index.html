<!doctype html>
<html lang="en">
<head>
  <meta charset="utf-8">
  <meta name="viewport" content="width=device-width, initial-scale=1">
  <title>Calibrated Against What</title>
  <meta name="description" content="Trace a laboratory reading back to a reference standard, as things stood that day.">
  %SCRIPTS%
  %STYLES%
</head>
<body></body>
</html>
