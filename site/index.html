<!doctype html>
<html lang="en">
<head>
  <meta charset="utf-8">
  <meta name="viewport" content="width=device-width, initial-scale=1">
  <title>Eight Keys, Whole Piano</title>
  <meta name="description" content="Mash eight keys in any shape, and hear a whole piano play it over changing chords.">
  %SCRIPTS%
  %STYLES%
</head>
<body></body>
</html>
