<!doctype html>
<html lang="en">
<head>
  <meta charset="utf-8">
  <meta name="viewport" content="width=device-width, initial-scale=1">
  <meta name="description" content="Roll marbles along a soft spring wire, and pump its loops by hand to keep them going.">
  <title>The Sagging Marble Loop</title>
  %SCRIPTS%
  %STYLES%
</head>
<body></body>
</html>
