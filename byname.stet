// Resolves the names that people type in a sheet to the keys of records.

pub module

import ./core/catalog

pub type Catalog = catalog.Catalog
pub type CatalogError = catalog.CatalogError
pub type Record = catalog.Record
