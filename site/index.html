<!doctype html>
<html lang="en">
<head>
  <meta charset="utf-8">
  <meta name="viewport" content="width=device-width, initial-scale=1">
  <title>Nine Keys Still Lit</title>
  <meta name="description" content="A word game. Keep a restaurant serving through a power cut, with only nine keys lit.">
  <meta name="theme-color" content="#120c0a">
  <link rel="icon" href="/icon.svg">
  %SCRIPTS%
  %STYLES%
</head>
<body></body>
</html>
