<!doctype html>
<html lang="en">
<head>
  <meta charset="utf-8">
  <meta name="viewport" content="width=device-width, initial-scale=1">
  <meta name="description" content="An esports dashboard that takes player skill out of character matchups, and finds the real counters.">
  <title>Strong Character or Strong Player</title>
  %SCRIPTS%
  %STYLES%
</head>
<body></body>
</html>
