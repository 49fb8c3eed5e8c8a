<!doctype html>
<html lang="en">
<head>
  <meta charset="utf-8">
  <meta name="viewport" content="width=device-width, initial-scale=1">
  <meta name="description" content="A dice placement game with a signal delay. Tell a stuck rover how to use its dice before anyone knows what they'll show.">
  <meta name="theme-color" content="#14121c">
  <link rel="icon" href="/icon.svg" type="image/svg+xml">
  <title>Orders Before the Roll</title>
  %SCRIPTS%
  %STYLES%
</head>
<body></body>
</html>
