// Resolves the names that people type in a sheet to the keys of records.

pub module

import ./core/catalog
import ./core/layout

pub type Catalog = catalog.Catalog
pub type CatalogError = catalog.CatalogError
pub type Record = catalog.Record

pub type Layout = layout.Layout
pub type Column = layout.Column
pub type Link = layout.Link
pub type LayoutError = layout.LayoutError
