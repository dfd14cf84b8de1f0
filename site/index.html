<!doctype html>
<html lang="en">
<head>
  <meta charset="utf-8">
  <meta name="viewport" content="width=device-width, initial-scale=1">
  <title>Cast Days and Holds</title>
  <meta name="description" content="See what a film pays its actors to wait, and find a cheaper order of shooting days.">
  %SCRIPTS%
  %STYLES%
</head>
<body></body>
</html>
