<!doctype html>
<html lang="en">
<head>
  <meta charset="utf-8">
  <meta name="viewport" content="width=device-width, initial-scale=1">
  <meta name="description" content="A farmers market application that traces each product back to its source, and draws the stall.">
  <title>Who Grew It</title>
  %SCRIPTS%
  %STYLES%
</head>
<body></body>
</html>
