<!doctype html>
<html lang="en">
<head>
  <meta charset="utf-8">
  <meta name="viewport" content="width=device-width, initial-scale=1">
  <title>The Reversing Rainbow</title>
  <meta name="description" content="See how the best overall can be the worst at everything. Enter records, find Simpson’s paradox, and watch the stripes cross.">
  <link rel="icon" href="/icon.svg">
  %SCRIPTS%
  %STYLES%
</head>
<body></body>
</html>
