<!doctype html>
<html lang="en">
<head>
  <meta charset="utf-8">
  <meta name="viewport" content="width=device-width, initial-scale=1">
  <title>Crumbs in Orbit</title>
  <meta name="description" content="A puzzle in a weightless cabin. Run one vent at a time to get breakfast into the filter, and keep the wedding ring out of it.">
  <meta name="theme-color" content="#060a18">
  <link rel="icon" href="/icon.svg">
  %SCRIPTS%
  %STYLES%
</head>
<body></body>
</html>
