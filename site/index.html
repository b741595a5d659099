<!doctype html>
<html lang="en">
<head>
  <meta charset="utf-8">
  <meta name="viewport" content="width=device-width, initial-scale=1">
  <title>Can These Datasets Join?</title>
  <meta name="description" content="Hop between tables through shared codes, and see how many rows each hop loses or repeats.">
  <link rel="icon" href="/logo.svg">
  %SCRIPTS%
  %STYLES%
</head>
<body></body>
</html>
