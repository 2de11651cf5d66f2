<!doctype html>
<html lang="en">
<head>
  <meta charset="utf-8">
  <meta name="viewport" content="width=device-width, initial-scale=1">
  <title>The Council’s Secret Weights</title>
  <meta name="description" content="Seven councilors, seven secret numbers of votes, and a clerk who says only passed or failed. Work out who matters before midnight.">
  <link rel="icon" href="/icon.svg">
  %SCRIPTS%
  %STYLES%
</head>
<body></body>
</html>
