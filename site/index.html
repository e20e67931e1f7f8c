<!doctype html>
<html lang="en">
<head>
  <meta charset="utf-8">
  <meta name="viewport" content="width=device-width, initial-scale=1">
  <title>Is This Urn Streaky?</title>
  <meta name="description" content="Watch the balls come out, and decide whether the urn favors repeats, avoids them or has no memory at all.">
  <link rel="icon" href="/icon.svg">
  %SCRIPTS%
  %STYLES%
</head>
<body></body>
</html>
