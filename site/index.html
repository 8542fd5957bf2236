<!doctype html>
<html lang="en">
<head>
  <meta charset="utf-8">
  <meta name="viewport" content="width=device-width, initial-scale=1">
  <meta name="description" content="A quiz for up to four players, in which ten cards turn over and the prize falls with each one.">
  <link rel="icon" href="/icon.svg">
  <title>Buzz Before You Know</title>
  %SCRIPTS%
  %STYLES%
</head>
<body></body>
</html>
