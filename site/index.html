<!doctype html>
<html lang="en">
<head>
  <meta charset="utf-8">
  <meta name="viewport" content="width=device-width, initial-scale=1">
  <title>Kick Down the Hat</title>
  <meta name="description" content="Crouch, spring and unfold with one button to kick a hat from a pole, and land on the beat of a Norwegian halling.">
  <meta name="theme-color" content="#1b1730">
  <link rel="icon" href="/hat.svg">
  %SCRIPTS%
  %STYLES%
</head>
<body></body>
</html>
