<!doctype html>
<html lang="en">
<head>
  <meta charset="utf-8">
  <meta name="viewport" content="width=device-width, initial-scale=1">
  <title>Flower Trolley Return Book</title>
  <link rel="icon" href="/tulip.svg">
  %SCRIPTS%
  %STYLES%
</head>
<body></body>
</html>
