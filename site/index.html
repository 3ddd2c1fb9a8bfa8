<!doctype html>
<html lang="en">
<head>
  <meta charset="utf-8">
  <meta name="viewport" content="width=device-width, initial-scale=1">
  <title>How Many Noodles Now</title>
  <meta name="description" content="Watch a cook fold, cut and toss noodles, then guess how many strands there are.">
  <meta name="theme-color" content="#14121f">
  %SCRIPTS%
  %STYLES%
</head>
<body></body>
</html>
