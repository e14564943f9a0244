<!doctype html>
<html lang="en">
<head>
  <meta charset="utf-8">
  <meta name="viewport" content="width=device-width, initial-scale=1">
  <title>A Kiosk Everyone Can Reach</title>
  <meta name="description" content="Find a kiosk screen's height and tilt that standing and seated travelers can all see and touch, without glare.">
  %SCRIPTS%
  %STYLES%
</head>
<body></body>
</html>
