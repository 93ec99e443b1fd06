<!doctype html>
<html lang="en">
<head>
  <meta charset="utf-8">
  <meta name="viewport" content="width=device-width, initial-scale=1">
  <title>Where the DNA Reads Settle</title>
  <meta name="description" content="Ambiguous DNA matches settle on a tree of organisms, and move as unlikely species are ruled out.">
  %SCRIPTS%
  %STYLES%
</head>
<body></body>
</html>
