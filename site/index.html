<!doctype html>
<html lang="en">
<head>
  <meta charset="utf-8">
  <meta name="viewport" content="width=device-width, initial-scale=1">
  <title>Polish as You Go</title>
  <meta name="description" content="Skate a giant slide in polishing slippers, and see if the test dummies get down.">
  <meta name="theme-color" content="#232660">
  <link rel="icon" href="/icon.svg">
  %SCRIPTS%
  %STYLES%
</head>
<body></body>
</html>
